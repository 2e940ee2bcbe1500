// The editor's state, and what each command does to it.
import ./checksum { Scheme }

pub data App { scheme: Scheme = Scheme {}, draft: Text = "" }

pub fn App.new() -> App { App {} }
