// Takes one sample of a server that may be changing.
