@import "stet/look";

@palette { color: #f2b544; gray: warm }

body { margin: 0; overflow: hidden; background: #0c1c1c }
main { position: fixed; inset: 0 }
#stage { display: block; width: 100%; height: 100% }
