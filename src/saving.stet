// Writes the mill file that `--save` asks for.
import cli
import io
import ./mill { Pass }

pub data NotSaved { cause: io.Error }

// This only spares the operator a search. It's `io.save_new` that can't overwrite a file.
pub fn check_name_is_free(file: cli.File) {
  is_taken = io.exists(file.path()) catch cause { fail NotSaved { cause } }
  if is_taken { fail NotSaved { cause: io.error(file.path(), :exists) } }
}

// A mill file that is ready to be saved.
pub type NewMill { file: cli.File, text: Text }

// `source` is the file that the operator entered.
pub fn NewMill.new(file: cli.File, source: [u8], seed: Int, passes: [Pass]) -> NewMill {
  NewMill { file, text: mill.rewrite(source, seed, passes) }
}

pub fn NewMill.save(self) {
  io.save_new(@file.path(), @text) catch cause { fail NotSaved { cause } }
}
