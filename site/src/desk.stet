// The study that's open, and what it adds up to. It's saved in the browser at every change.
import storage
import ./rules/example

live saved = storage.slot("study", example.study())

pub live study = @saved.value
pub live assessment = @study.assess()
