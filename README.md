# Continue Into the Lake

A driving world whose navigation voice believes an outdated map. It's a TCP server, which players reach with a plain line-by-line client.
