// Whether this browser still shows the welcome that calls the college made-up.
import storage

live welcomed = storage.slot("welcomed", false)

pub live is_due = not @welcomed.value

pub fn dismiss() { @welcomed.set(true) }
