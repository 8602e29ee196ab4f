// Grows a few symmetry operations and atoms into a full unit cell, and explains which diffraction
// reflections must be missing.
