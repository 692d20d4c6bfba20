// Items come from senders that nobody trusts, so every guard and loop in the package is proved.
//
// These lines can't go in bidpool.stet. A user's release would then have to prove the guards in our
// generic code without the help of our claims, and would fail. test/as_a_user.sh checks for that.

must only panic explicitly
must terminate

import ./bidpool
