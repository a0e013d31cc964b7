// A file or an argument that the program won't work with. main prints the message and exits with 2.
pub data Refused { message: Text }
