// The drawing of a server: a small owl with its name and its days on its chest.
import ../diagnosis { Standing }

pub view OwlDrawing(
  name: Str,
  time_left: Str,
  standing: Standing,
  has_file: Bool = false,
  is_airborne: Bool = false,
) {
  <svg class="feathers-{standing.name}" viewBox="0 0 50 44">
    <path class="legs" d="M19 37v5m-2.5 1 2.5-1 2.5 1M31 37v5m-2.5 1 2.5-1 2.5 1"/>
    if is_airborne {
      <path class="wings" d="M6 28Q-8 24-9 10Q1 12 7 19ZM44 28Q58 24 59 10Q49 12 43 19Z"/>
    }
    <path
      class="body"
      d="M8 1 15 4Q25 1 35 4L42 1 42 9Q48 16 48 27Q48 38 38 38H12Q2 38 2 27Q2 16 8 9Z"
    />
    <Face standing={standing}/>
    <text class="name" x="25" y="24.5">{name}</text>
    <text class="left" x="25" y="34.5">{time_left}</text>
    if has_file {
      <path class="file" d="M1 4h7l3 3v10H1ZM3.5 10h5m-5 3h5"/>
    }
  </svg>
}

// A straggler has its eyes on the end of its ribbon.
view Face(standing: Standing) {
  is_worried = standing is :straggling | :expiring

  for x in [19, 31] {
    <circle class="eye" cx={x} cy="9.5" r="4.6"/>
    if standing == :down {
      <path class="stroke" d="M{x - 2} 7.5l4 4m0-4-4 4"/>
    } else if is_worried {
      <circle class="pupil" cx={x + 2} cy="10" r="1.6"/>
    } else {
      <circle class="pupil" cx={x} cy="9.5" r="2.6"/>
      <circle fill="white" cx={x + 1} cy="8.5" r="0.9"/>
    }
  }
  if is_worried { <path class="stroke" d="M14 5.5 21 2.5M36 5.5 29 2.5"/> }
  <path class="beak" d="M23 12h4l-2 4Z"/>
}
