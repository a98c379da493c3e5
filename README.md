# Undo a Runaway Client

An HTTP file store that notices bursts of destructive changes, and can reverse one client's damage
while keeping everyone else's later work.
