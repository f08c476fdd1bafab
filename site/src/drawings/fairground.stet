// The scenery for the view from a distance.
import ../rules/pass { Format, pass_height }

pub view Fairground(...svg) {
  <svg viewBox="0 0 600 400" preserveAspectRatio="xMidYMid slice" aria-hidden="true" ...>
    <rect width="600" height="400" fill="#bfe6fb"/>
    <circle cx="545" cy="48" r="26" fill="#ffd21f"/>
    <g transform="translate(95 100)" stroke="#5b6b8c" stroke-width="2.5">
      <circle r="56" fill="none"/>
      <path d="M-26 84 0 0 26 84" fill="none" stroke-width="4"/>
      for spoke in 0..10 {
        <g transform="rotate({spoke * 36})">
          <path d="M0 0H56"/>
          <circle
            cx="56"
            r="8"
            stroke="none"
            fill={if spoke % 2 == 0 { "#d9483b" } else { "#ffd21f" }}
          />
        </g>
      }
    </g>
    <path d="M0 178Q200 160 380 172T600 168V400H0Z" fill="#7dbb58"/>
    <path d="M280 170H320L470 400H130Z" fill="#e3cf9f"/>
    <path d="M420 186V148L480 104 540 148V186Z" fill="#fffaf0"/>
    <path
      d="M420 186V148L480 104 444 148V186ZM468 148 480 104 492 148V186H468ZM516 186V148L480 104 540 148V186ZM480 106V86L498 92 482 97Z"
      fill="#d9483b"
    />
  </svg>
}

// Someone who is 1.7 m tall, drawn in millimeters. The pass that they wear goes in `children`, and
// hangs at the origin.
pub view Wearer(format: Format, children: view(), ...svg) {
  <svg viewBox="-500 -1200 1000 2400" ...>
    <ellipse cy="1150" rx="300" ry="40" fill="#c2ad7a"/>
    <path d="M-175 260H175L160 1110H35L0 480-35 1110H-160Z" fill="#2f4a7c"/>
    <path d="M-165 1090H-30V1160H-200ZM165 1090H30V1160H200Z" fill="#4a2c17"/>
    <path
      d="M-235-40-262 340M235-40 262 340M0-300V-200"
      stroke="#b87a4f"
      stroke-width="84"
      stroke-linecap="round"
    />
    <path
      d="M-60-245Q0-170 60-245L185-210Q255-185 295-10L190 20 182 290H-182L-190 20-295-10Q-255-185-185-210Z"
      fill="#14532d"
    />
    <ellipse cy="-365" rx="88" ry="108" fill="#b87a4f"/>
    <path
      d="M-32-378v4M32-378v4M-32-322Q0-296 32-322"
      fill="none"
      stroke="#2b1608"
      stroke-width="13"
      stroke-linecap="round"
    />
    <path d="M-92-440Q-90-540 0-540T92-440Q200-436 195-412H-195Q-200-436-92-440Z" fill="#e9bf55"/>
    <path d="M-90-452H90" stroke="#a30f17" stroke-width="24"/>
    <svg
      x={F64(-format.width()) / 20.0}
      width={F64(format.width()) / 10.0}
      height={pass_height / 10}
    >
      children()
    </svg>
    <path
      d="M-56-240 0 7 56-240"
      fill="none"
      stroke="#ffd21f"
      stroke-width="8"
      stroke-linejoin="round"
    />
  </svg>
}
