# Grant Budget Draft Server

A server that prices grant proposals and checks staff commitments, over a line-based TCP protocol.
