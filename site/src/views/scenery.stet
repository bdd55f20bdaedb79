// The garden round the egg, and the things that the tests leave lying in it. The remainders in this
// file only scatter things, in a way that's the same on every visit.
import ../drawing/geometry { Pose, Tube, walk }
import ../rules/specimen { Test }
import ../rules/weather { Weather }

pub view Backdrop(weather: Weather, is_night: Bool) {
  live lean = if weather == :wind { 0.55 } else { 0.0 }

  <g class="backdrop in-{weather.name}" class.night={is_night}>
    <Sky has_sun={weather == :sun}/>
    for picket in -13..=13 {
      <path
        class="fence"
        d="M{picket * 26 - 9} 0V{-88 - picket * picket % 5}l9-11l9 11V0Zm18-66h8v8h-8Z"
      />
    }
    for bush in -6..=6 {
      <circle class="hedge" cx={bush * 56} cy="0" r={40 + (bush + 27) * 13 % 22}/>
    }
    <Fern x={-262.0} bend={1.0} lean={@lean}/>
    <Fern x={268.0} bend={-0.85} lean={@lean}/>
    <ellipse class="moss" cy="62" rx="370" ry="74"/>
    for tuft in 1..=30 {
      <path
        class="grass"
        d="M{tuft * 97 % 540 - 270} {16 + tuft * 17 % 32}m-5-8l4 8l1-12l1 12l5-9"
      />
    }
    <ellipse class="shadow" cy="13" rx="70" ry="9"/>
    if weather == :frost { <Flakes/> }
    if weather == :wind { <Gusts/> }
    if weather == :hail { <Hailstones/> }
  </g>
}

view Flakes() {
  for flake in 1..=22 {
    <path
      class="flake"
      d="M{flake * 131 % 540 - 270} {flake * flake * 53 % 300 - 262}m0-4l2 4l-2 4l-2-4Z"
    />
  }
}

view Gusts() {
  for gust in 1..=7 {
    <g transform="translate({gust * 197 % 460 - 270} {gust * 31 - 272})">
      <g class="gust" style.animation-delay="{-700 * gust}ms">
        <path class="air" d="M0 0q30-7 60 0t50-4c12-9-2-22-10-11M14 9q24-5 48 0"/>
        <path class="blown-leaf" d="M74 12q6-12 20-8q-6 13-20 8Z"/>
      </g>
    </g>
  }
}

view Hailstones() {
  for stone in 1..=64 {
    <circle
      class="hailstone"
      cx={stone * 113 % 560 - 280}
      cy={8 + stone * stone * 7 % 37}
      r={2.6 + 0.9 * F64(stone % 4)}
    />
  }
}

view Sky(has_sun: Bool) {
  <linearGradient id="evening" x2="0" y2="1">
    <stop offset="0" class="zenith"/>
    <stop offset="0.45" class="haze"/>
    <stop offset="0.7" class="horizon"/>
  </linearGradient>
  <rect x="-350" y="-280" width="700" height="330" fill="url(#evening)"/>
  if has_sun {
    for radius in [30, 44, 64, 92] { <circle class="sun" cx="-168" cy="-212" r={radius}/> }
  }
  <g class="night-sky">
    <rect x="-350" y="-280" width="700" height="330" fill="#0d1626"/>
    for star in 1..=36 {
      <circle
        cx={star * 173 % 540 - 270}
        cy={star * star * 37 % 170 - 270}
        r={0.6 + 0.3 * F64(star % 3)}
      />
    }
    <path d="M-168-254a21 21 0 1 0 22 31a19 19 0 0 1-22-31Z"/>
  </g>
}

view Fern(x: F64, bend: F64, lean: F64) {
  for frond in 0..3 {
    tilt = 0.42 * F64(frond) - 0.2
    length = 190.0 - 22.0 * F64(frond)
    curve = walk(
      Pose { x, y: 20.0 },
      length,
      18,
      along => bend * (tilt + along * along) + lean * (0.4 + along),
    )
    <g class="fern">
      <path d={Tube { curve, from_radius: 2.0, to_radius: 0.5 }.outline()}/>
      for index, pose in curve key index {
        <path
          d="M0 0Q-12-11-27-7Q-14 3 0 0Q12-11 27-7Q14 3 0 0"
          transform={pose.transform(1.15 - 0.05 * F64(index))}
        />
      }
    </g>
  }
}

pub view Leavings(test: Test) {
  <g class="leavings">
    match test {
      :thin_slice => <Knife pose={Pose { x: 128.0, y: 33.0, heading: -0.08 }}/>
      :deep_slice => <Knife pose={Pose { x: 170.0, y: -16.0, heading: -1.25 }}/>
      :stain => <g transform="translate(-172 16)">
        <path fill="#7a4a1c" d="M-13 0V-26Q-13-33-5-34V-39H5V-34Q13-33 13-26V0Z"/>
        <path fill="#d8d2c2" d="M-10-6V-22H10V-6ZM-7-38V-44H-4V-56Q0-63 4-56V-44H7V-38Z"/>
      </g>
      :warm => <g transform="translate(116 12)">
        <circle cy="-44" r="22" fill="#ffd57a" opacity="0.18"/>
        <rect x="-9" y="-32" width="18" height="32" rx="3" fill="#eadfc4"/>
        <path fill="#ffc24d" d="M0-58C9-44 7-34 0-34S-8-44 0-58Z"/>
      </g>
      :short_wait => <Slug pose={Pose { x: -92.0, y: 18.0 }}/>
      :long_wait => <Slug pose={Pose { x: -128.0, y: 38.0, heading: -0.08 }}/>
    }
  </g>
}

view Knife(pose: Pose) {
  <g transform={pose.transform(1.0)}>
    <path fill="#d4dde0" d="M0-4H-48Q-34 8 0 6Z"/>
    <rect y="-5" width="38" height="9" rx="4" fill="#8c4f2a"/>
  </g>
}

view Slug(pose: Pose) {
  <g class="slug" transform={pose.transform(1.0)}>
    <path d="M-32 0Q-14-4-6-11Q2-16 10-12Q20-20 22-10Q22 0 10 0Z"/>
    <path class="feelers" d="M16-14L15-25M20-13L26-22"/>
  </g>
}
