# crystal

A library for Rust programs that grows a few symmetry operations and atoms into a full unit cell, and explains which diffraction reflections must be missing.
