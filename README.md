# spanstack
Stacks nested and concurrent time spans into rows, and merges those that are too thin to see.
