# juggle

Invents juggling patterns, finds the shortest ways between them, and animates them in the terminal.
