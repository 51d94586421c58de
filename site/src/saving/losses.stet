// The changes that this tab showed and another has saved over, until staff dismiss the warning.
import storage
import ../saves { Loss }

// This is the tab's own, and outlasts a reload.
live kept = storage.slot("lost", Loss {}, area: :session, shows_notice: false)

pub live lost: Loss = @kept.value

pub fn add(loss: Loss) { @kept.set(@lost.plus(loss)) }

pub fn dismiss() { @kept.set(Loss {}) }
