# Heavy Loads on the Atoll

An HTTP service that books an atoll's large electrical loads into times when the generators have
room, and keeps enough diesel to last until the next ship.
