// A small picture of each target, as it might look through an eyepiece.
import ../../share/sky { Target }

pub view TargetArt(target: Target) {
  <svg class="art" viewBox="0 0 48 48" aria-hidden="true">
    <circle cx="24" cy="24" r="24" fill="#04060f"/>
    match target.id {
      "saturn" => <Saturn/>
      "jupiter" => <Jupiter/>
      "mars" => <Planet color="#d9714a"/>
      "neptune" => <Planet color="#5b8cf0"/>
      "venus" => <path d="M26 12a12 12 0 1 0 0 24a16 16 0 0 1 0-24" fill="#fdf3d4"/>
      "whirlpool" => <Spiral/>
      "ring" => <SmokeRing/>
      "hercules" => <Globular/>
      "station" => <Station/>
      else => <KindArt kind={target.kind}/>
    }
  </svg>
}

view KindArt(kind: sky.Kind) {
  match kind {
    :planet => <Planet color="#8fd3d0"/>
    :moon => <Craters/>
    :star => <DoubleStar/>
    :cluster => <OpenCluster/>
    :nebula => <Nebula/>
    :galaxy => <Galaxy/>
    :comet => <Comet/>
    :passing => <Streak/>
  }
}

view Saturn() {
  <g transform="rotate(-20 24 24)">
    <ellipse cx="24" cy="24" rx="18" ry="5.5" fill="none" stroke="#b99a62" stroke-width="2.6"/>
    <circle cx="24" cy="24" r="9" fill="#efc878"/>
    <path d="M6 24a18 5.5 0 0 0 36 0" fill="none" stroke="#fbe9bd" stroke-width="2.6"/>
  </g>
}

view Jupiter() {
  <circle cx="24" cy="24" r="9" fill="#e8d2b0"/>
  <path d="M15.8 21h16.4M15.8 27h16.4" stroke="#b8764c" stroke-width="2"/>
  <Stars points={[(5, 26), (11, 25), (37, 23), (43, 22)]} size={1.2}/>
}

view Planet(color: Literal) {
  <circle cx="24" cy="24" r="10" fill={color}/>
  <path d="M17 24q4-4 7 0t7 1" fill="none" stroke="#000" stroke-width="2.5" opacity=".2"/>
  <ellipse cx="24" cy="15.6" rx="3.6" ry="1.4" fill="#fff" opacity=".75"/>
}

view Craters() {
  <circle cx="24" cy="24" r="16" fill="#d7dae3"/>
  <g fill="#9ba1b3">
    <circle cx="18" cy="19" r="4"/>
    <circle cx="29" cy="29" r="5"/>
    <circle cx="29" cy="16" r="2"/>
    <circle cx="17" cy="30" r="2.2"/>
  </g>
}

view DoubleStar() {
  <circle cx="19" cy="27" r="7" fill="#ffc45c" opacity=".25"/>
  <circle cx="19" cy="27" r="3.6" fill="#ffc45c"/>
  <circle cx="31" cy="19" r="5" fill="#7db4ff" opacity=".25"/>
  <circle cx="31" cy="19" r="2.4" fill="#7db4ff"/>
}

view OpenCluster() {
  <ellipse cx="25" cy="23" rx="15" ry="11" fill="#6f9dff" opacity=".2"/>
  <Stars
    points={[(11, 24), (12, 20), (22, 24), (28, 31), (29, 18), (33, 14), (36, 24)]}
    size={1.7}
  />
}

view Globular() {
  for radius in [14, 9, 5] {
    <circle cx="24" cy="24" r={radius} fill="#ffeccb" opacity=".24"/>
  }
  <Stars
    points={[(24, 24), (20, 21), (27, 19), (29, 26), (22, 29), (16, 26), (24, 14)]}
    size={1.0}
  />
  <Stars points={[(34, 20), (32, 33), (14, 17), (25, 36), (11, 30), (37, 28)]} size={0.7}/>
}

view Nebula() {
  <ellipse cx="22" cy="26" rx="15" ry="11" fill="#e0609f" opacity=".4"/>
  <ellipse cx="28" cy="20" rx="9" ry="11" fill="#8d7bf0" opacity=".45"/>
  <circle cx="24" cy="24" r="5.5" fill="#ffd9ea" opacity=".5"/>
  <Stars points={[(23, 22), (26, 24), (23, 26)]} size={0.9}/>
}

view SmokeRing() {
  <g transform="rotate(-30 24 24)">
    <ellipse cx="24" cy="24" rx="12" ry="9.5" fill="#2b8796" stroke="#ef9159" stroke-width="4"/>
  </g>
  <Stars points={[(24, 24)]} size={0.9}/>
}

view Galaxy() {
  <g transform="rotate(-35 24 24)">
    <ellipse cx="24" cy="24" rx="20" ry="7" fill="#9fb0ff" opacity=".3"/>
    <ellipse cx="24" cy="24" rx="12" ry="4.2" fill="#d8d5ff" opacity=".5"/>
    <ellipse cx="24" cy="24" rx="4.5" ry="2.2" fill="#fff4da"/>
  </g>
}

view Spiral() {
  <g fill="none" stroke="#a9bcff" stroke-width="2.6" stroke-linecap="round" opacity=".8">
    <path d="M24 21c8 0 10 10 2 14c-6 3-13 0-16-6"/>
    <path d="M24 27c-8 0-10-10-2-14c6-3 13 0 16 6"/>
  </g>
  <circle cx="24" cy="24" r="3.6" fill="#fff4da"/>
}

view Comet() {
  <path d="M13 30L33 8l7 10L18 35z" fill="#8fe3d2" opacity=".35"/>
  <circle cx="16" cy="32" r="3.6" fill="#dcfff6"/>
}

view Streak() {
  <path d="M38 11L14 33l2 2z" fill="#fff1c2"/>
  <circle cx="15" cy="34" r="2" fill="#fff"/>
  <Stars points={[(14, 15), (33, 34), (24, 9)]} size={0.7}/>
}

view Station() {
  <g transform="rotate(-25 24 24)">
    <path d="M11 16v16M16 16v16M32 16v16M37 16v16" stroke="#e0a94f" stroke-width="3.4"/>
    <path d="M9 24h30M24 19v11" stroke="#e6eaf5" stroke-width="2"/>
  </g>
}

view Stars(points: [(Int, Int)], size: F64) {
  for i, point in points key i {
    <circle cx={point.0} cy={point.1} r={size} fill="#f2f6ff"/>
  }
}
