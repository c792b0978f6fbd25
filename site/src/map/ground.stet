// What's under the routes: a grid, and for the example, a town.
import ../rules/wording { metres }
import ./camera { Camera }

pub view Grid(camera: Camera) {
  size = F64(camera.grid_step()) * camera.scale()

  <pattern
    id="grid"
    patternUnits="userSpaceOnUse"
    x={camera.placement.x % size}
    y={camera.placement.y % size}
    width={size}
    height={size}
  >
    <path class="grid" d="M0 {size}V0H{size}"/>
  </pattern>
  <rect width="100%" height="100%" fill="url(#grid)"/>
}

pub view ScaleBar(camera: Camera) {
  step = camera.grid_step()

  <div class="scale-bar" style.width="{F64(step) * camera.scale()}px">{metres(step)}</div>
}

// The town is only scenery. It's drawn in metres, with north as negative y.
pub view Town(camera: Camera) {
  place = camera.placement

  <g
    class="town"
    aria-hidden="true"
    transform="translate({place.x} {place.y}) scale({place.scale})"
  >
    <path
      class="built-up"
      d="M60-180V-1420L420-1680H1420L1330-900 1260-330 900-180ZM1640-330L1690-900 1760-1680H2700L3080-1520V-760L2620-330Z"
    />
    <path
      class="park"
      d="M850-1010H1290L1330-1460H850ZM2225-960H2385V-1185H2225ZM110-720H430V-1060H110Z"
    />
    <path
      class="river"
      d="M2300-4200C1900-3000 1660-2200 1580-1550S1530-1120 1500-900 1470-640 1440-450 1300 400 700 2200"
    />
    <path
      class="lane"
      d="M200-1300V-1120H760M520-1300V-620H60M520-1550V-1300M950-700V-894M950-700V-300H520M1150-450H520M1850-894V-1550M1850-1250H2150M2150-894H2950M2150-894V-450H1850M2150-450H2450V-780M2750-1250V-1450M2750-1050V-650L2450-450M1150-700H1330M760-1550H380L200-1300"
    />
    <path
      class="street"
      d="M-900-1300H520L760-1120V-894M-900-300H520V-620L790-820 950-700H1150M760-2600V-1120M760-894H2150V-1550H760M1150-894V-450H1310M1570-450H1850V-894M2150-1250H2750V-1020H2950M2450-780V-1450H4200M2950-1450V300"
    />
    <path class="railway" d="M-900 40C300-60 1200-190 1900-230S3200-420 4200-900"/>
    <text transform="translate(1548 -1240) rotate(-83)">"River Alder"</text>
    <text x="1080" y="-1230">"Castle Park"</text>
  </g>
}
