li { position: relative; --jar-width: 2rem; --tube-width: 0.9rem }
a { font-weight: 600 }

/* The whole row is the link. */
a::after { content: ""; position: absolute; inset: 0 }
