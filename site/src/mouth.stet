// The drawn mouth. It follows the same cues as the voice, with a tract of its own.
import ./singer { Cue }
import ./tract { Pose, Tract }

pub var motion = Tract()

pub fn follow(cue: Cue) { @motion.follow(cue) }

task animate {
  run while not @motion.is_still()

  var last_frame = await Window.next_frame()
  loop {
    now = await Window.next_frame()
    @motion.advance((now - last_frame) / 1000.0)
    last_frame = now
  }
}

// Where the middle of each lip is, measured down from the corners of the mouth.
fn upper_lip(pose: Pose) -> F64 {
  pose.width * 11.0 * (1.0 - pose.gap.sqrt()) - pose.gap * 17.0
}

fn lower_lip(pose: Pose) -> F64 { upper_lip(pose) + pose.gap * 48.0 }

fn lips(pose: Pose) -> Text {
  corner = 10.0 + pose.width * 30.0
  bulge = corner * (1.0 - pose.width * 0.42)

  // A curve like this reaches three quarters of the way to its control points.
  (top, bottom) = (upper_lip(pose) / 0.75, lower_lip(pose) / 0.75)
  "M {-corner} 0 C {-bulge} {top} {bulge} {top} {corner} 0 "
    + "C {bulge} {bottom} {-bulge} {bottom} {-corner} 0 Z"
}

pub view Mouth() {
  live outline = lips(@motion.pose)

  pose = @motion.pose
  (top, bottom) = (upper_lip(pose), lower_lip(pose))
  teeth = (bottom - top) * pose.teeth

  <g class="mouth" data-shape={@motion.shape().name} transform="translate(0 40)">
    <clipPath id="between-lips"><path d={@outline}/></clipPath>
    <path d={@outline} fill="none" stroke="#d4706f" stroke-width="9" stroke-linejoin="round"/>
    <path
      class="opening"
      d={@outline}
      fill="#431733"
      stroke="#8f3f4f"
      stroke-width="1.2"
      stroke-linejoin="round"
    />
    <g clip-path="url(#between-lips)">
      <ellipse
        cy={bottom + 20.0 - (bottom - top) * (0.12 + pose.tongue * 0.75)}
        rx={26.0 - pose.tongue * 11.0}
        ry="20"
        fill="#ee8b94"
      />
      <rect x="-40" y={top} width="80" height={teeth * 0.65} fill="#fffdf6"/>
      <rect x="-40" y={bottom - teeth * 0.35} width="80" height={teeth * 0.35} fill="#f0e9dc"/>
    </g>
  </g>
}
