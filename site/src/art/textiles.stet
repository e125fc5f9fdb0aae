// The prints and weaves that drawings are filled with. They're all translucent, so one of each
// serves every color. The page draws this once.
pub view Textiles() {
  <svg width="0" height="0" aria-hidden="true" style.position="absolute">
    <defs>
      <Prints name="light" ink="#fffaf0"/>
      <Prints name="dark" ink="#34405e"/>
      <Weaves/>
    </defs>
  </svg>
}

view Prints(name: Literal, ink: Literal) {
  <pattern id="striped-{name}" width="10" height="11" patternUnits="userSpaceOnUse">
    <rect width="10" height="3" fill={ink} opacity="0.75"/>
  </pattern>
  <pattern id="checked-{name}" x="-4" width="20" height="20" patternUnits="userSpaceOnUse">
    <rect width="8" height="20" fill={ink} opacity="0.2"/>
    <rect width="20" height="8" fill={ink} opacity="0.2"/>
    <path d="M 14,0 V 20 M 0,14 H 20" stroke="black" stroke-width="0.8" opacity="0.25"/>
  </pattern>
  <pattern id="dotted-{name}" width="14" height="14" patternUnits="userSpaceOnUse">
    <circle cx="3.5" cy="3.5" r="1.7" fill={ink} opacity="0.85"/>
    <circle cx="10.5" cy="10.5" r="1.7" fill={ink} opacity="0.85"/>
  </pattern>
  <pattern
    id="floral-{name}"
    width="24"
    height="24"
    patternUnits="userSpaceOnUse"
    patternTransform="rotate(28)"
  >
    <g fill={ink} opacity="0.8">
      for (x, y) in [(7.0, 4.0), (9.9, 6.1), (8.8, 9.4), (5.2, 9.4), (4.1, 6.1)] key "{x}" {
        <circle cx="{x}" cy="{y}" r="1.8"/>
      }
      <path d="M 16,21 q 0,-6 6,-6 q 0,6 -6,6 M 15,20 q -4,-1 -3,-5 q 4,1 3,5" opacity="0.6"/>
    </g>
    <circle cx="7" cy="7" r="1.4" fill="#e9b23c"/>
  </pattern>
}

view Weaves() {
  <linearGradient id="weave-cotton">
    <stop offset="0" stop-color="white" stop-opacity="0.1"/>
    <stop offset="0.5" stop-color="gray" stop-opacity="0"/>
    <stop offset="1" stop-color="black" stop-opacity="0.1"/>
  </linearGradient>
  <linearGradient id="weave-silk" y2="0.35">
    <stop offset="0.1" stop-color="white" stop-opacity="0"/>
    <stop offset="0.4" stop-color="white" stop-opacity="0.26"/>
    <stop offset="0.6" stop-color="white" stop-opacity="0"/>
    <stop offset="0.9" stop-color="white" stop-opacity="0.14"/>
  </linearGradient>
  <pattern id="weave-linen" width="7" height="7" patternUnits="userSpaceOnUse">
    <path
      d="M 0,1 h 5 M 3,4.5 h 4 M 2,0 v 4 M 5.5,3 v 4"
      stroke="white"
      stroke-width="0.5"
      opacity="0.2"
    />
  </pattern>
  <pattern id="weave-wool" width="5" height="4" patternUnits="userSpaceOnUse">
    <path
      d="M 0,0.5 l 2.5,3 l 2.5,-3"
      fill="none"
      stroke="black"
      stroke-width="0.6"
      opacity="0.14"
    />
  </pattern>
  <pattern
    id="weave-denim"
    width="2"
    height="2"
    patternUnits="userSpaceOnUse"
    patternTransform="rotate(35)"
  >
    <rect width="0.7" height="2" fill="white" opacity="0.18"/>
  </pattern>
  <pattern id="weave-corduroy" width="3" height="3" patternUnits="userSpaceOnUse">
    <rect width="1" height="3" fill="black" opacity="0.14"/>
  </pattern>
}
