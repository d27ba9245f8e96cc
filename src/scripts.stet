// Picks out a shell's own script from its open files.
//
// A shell reads ahead in its script and seeks back, which looks like quick passes over it.
import ./kernel { FileId, OpenFiles }

// Shells leave the descriptors below this to their scripts' redirections.
const first_private = 10

// bash keeps its script here, which shows it even if the command line only has a link to it.
const bash_script = 255

pub type ShellScript =
  | named(Text)  // by the last part of its path
  | input        // It's the input that the shell began with.
  | saved_input  // The same, once descriptor 0 may have been redirected.

// Takes each sample of the shell, and returns the files in it that are its script.
pub fn ShellScript.find(edit self, open: OpenFiles) -> List<FileId> {
  readable = open.regular.entry_list().filter(it => it.value.access == :read_only)
  private = readable.filter(it => it.key >= first_private)
  if self is :named(name) {
    return private
      .filter(it => it.key == bash_script or it.value.file.id.path?.ends_with("/{name}") == true)
      .map(it => it.value.file.id)
  }

  // A redirection sets the input aside first. If that may be a pipe, descriptor 0 shows nothing.
  may_be_at_0 = replace(edit self, :saved_input) is :input and not open.has_stream
  script = private.min_by(it => it.key) else readable.first_where(it => may_be_at_0 and it.key == 0)
  if script is some(it) { [it.value.file.id] } else { [] }
}
