@import "stet/look";

@palette { color: #9cc63f }

.thicket { position: fixed; inset: 0; width: 100%; height: 100% }
