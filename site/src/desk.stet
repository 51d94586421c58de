// The office that's open in this browser.
import storage
import ./rules/office { Office }
import ./rules/sample

live saved = storage.slot("office", sample.sample_office())

pub live current: Office = @saved.value
