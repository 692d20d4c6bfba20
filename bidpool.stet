// A bounded pool of numbered items. Each sender's items are served in sequence, and senders compete
// by bid per unit of size.

pub module
