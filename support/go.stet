// Finds the Go standard library for the scripts that need real code.
import exec
import io
import system
import ./documents { Document, read_documents }

// Returns the library's files, or skips the script if that version of Go isn't installed.
pub fn library_or_skip(wanted_version: Str) -> List<Document>? {
  found = exec.output("go env GOVERSION GOROOT", timeout: 1m) catch _ { "" }
  if found.lines() is [version, root] and version.starts_with(wanted_version) {
    return read_documents("{system.any_path(root)}/src", ".go")
  }

  reason = "{wanted_version} isn't installed"
  Console.print("skipped: {reason}")
  if Env.get("SKIP_FILE") is some(file) { io.save("{file}", reason) }
  none
}
