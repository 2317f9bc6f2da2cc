// A closer look at where you are. It's decoration, for when there's room to spare.
import ../art/faces { Figure }
import ../art/scenery { Scenery, doorstep, width }
import ../session

const frame_width = 280

pub view CloseUp() {
  here = doorstep(session.town.here())
  company = session.town.stage.people_at(session.town.here())
  left = (here.x - frame_width / 2).clamp(0, width - frame_width)

  <div class="close-up">
    <svg
      viewBox="{left} {here.y - if session.town.here() is :beach | :quay { 110 } else { 145 }} {frame_width} 190"
      preserveAspectRatio="xMidYMid slice"
      aria-hidden="true"
    >
      <Scenery hour={session.town.hour}/>
      for index, person in company key person {
        <g transform="translate({here.x + index * 40 - (company.size - 1) * 20} {here.y + 8})">
          <Figure person={person} stance={session.town.stance(person)}/>
        </g>
      }
    </svg>
  </div>
}
