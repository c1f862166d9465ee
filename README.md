# rotor

A command that places sample tubes around a centrifuge rotor so that their weights cancel exactly.
