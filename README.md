# Letters the Moths Ate

Printable puzzles in which you mend a moth-eaten scarf to read the message knitted into it.
