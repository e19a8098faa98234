// Downloading the plan as a file, and reading one back.
import browser
import json
import ./rules/study { Study }
import ./workspace

// This is far more than the largest plan needs, and stops a wrong file from freezing the page.
const max_file_size = 4_000_000

pub fn download() {
  Files.download(File([json.encode(workspace.study)], "{workspace.plan.title}.json"))
}

// Returns none unless the file has a plan that keeps all the rules.
pub fn read(file: File) -> Study? {
  if Files.size(file) > max_file_size { return none }
  json.try_decode<Study>(try await Files.read_text(file))
}
