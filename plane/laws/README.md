# The laws
Each law in this folder makes the calls that a user would, and claims what comes of them. They're
only here to be proved, and nothing calls them. A file's first line says what its laws are about.

The laws are the package's rules in a user's terms, so README.md's list of what's proved comes from
here. The claims on the code's own functions tie each call to theory/, whose lemmas do the rest.
Some files have spec functions that look like copies of the code. They check it, so keep them apart.

A file is only proved if proved.stet, at the top of the package, imports it. Add a new one there.
