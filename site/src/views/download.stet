import browser
import json
import ../desk

// The mark at the start tells Excel that the file is in UTF-8.
pub fn download_csv(name: Str, text: Str) { Files.download(File(["\u{feff}{text}"], "{name}.csv")) }

pub fn download_backup() {
  Files.download(File([json.encode(desk.current)], "allotment.json"))
}
