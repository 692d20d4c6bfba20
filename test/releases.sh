#!/bin/sh
# Checks that a program that adds the package can be released.
exec sh slow/as_a_user.sh --no-proofs
