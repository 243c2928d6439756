xx         x   x                     x  x            xx   xx       x  x             xxx   x
xx         x   x                     x  x            xxx xxx       x  x            xx xx  x
xx    xx  xxx xxx  xx  x xx  xxx    xxx xxx   xx     xx x xx  xx  xxx xxx   xxx    xx xx xxx  xx
xx   x  x  x   x  x  x xx   x        x  x  x x  x    xx x xx x  x  x  x  x x       xxxxx  x  x  x
xx   xxxx  x   x  xxxx x     xx      x  x  x xxxx    xx   xx x  x  x  x  x  xx     xx xx  x  xxxx
xx   x     x   x  x    x       x     x  x  x x       xx   xx x  x  x  x  x    x    xx xx  x  x
xxxx  xxx  xx  xx  xxx x    xxx      xx x  x  xxx    xx   xx  xx   xx x  x xxx     xx xx  xx  xxx
