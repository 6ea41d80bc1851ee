// rainpack has two commands: one packs a forecast, and `amounts` reads a packed file back.
import ./amounts_command
import ./command_line
import ./pack_command

fn main() -> u8 {
  // It runs just the command that was asked for, and exits with that one's code.
  claim never uses files except [pack_command.run, amounts_command.run]
  claim before pack_command.run() { command_line.is_amounts returned false }
  claim before amounts_command.run() { command_line.is_amounts returned true }
  claim pack_command.run returned result or amounts_command.run returned result

  if command_line.is_amounts() { amounts_command.run() } else { pack_command.run() }
}
