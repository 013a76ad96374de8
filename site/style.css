@import "stet/look";

@palette { color: #9cc63f }

main { position: fixed; inset: 0; display: grid; grid-template: 72px 1fr 108px / 100% }
main > header, main > footer { position: relative }
#clearing { position: relative; pointer-events: none }

.thicket { position: absolute; inset: 0; width: 100%; height: 100% }
