// The picture of Port Tarry. A shape's `color` is how it looks at noon, and scenery.css tints that
// for the hour.
import ../rules/cast { Hour, Place }

pub const width = 900
pub const height = 620

pub data Point { x: Int, y: Int }

// Each building is drawn around the middle of its doorstep.
pub table doorstep(place: Place) -> Point {
  :chapel     => Point { x: 140, y: 180 }
  :post       => Point { x: 355, y: 205 }
  :bakery     => Point { x: 560, y: 210 }
  :lighthouse => Point { x: 795, y: 215 }
  :mill       => Point { x: 115, y: 365 }
  :inn        => Point { x: 370, y: 378 }
  :yard       => Point { x: 690, y: 390 }
  :beach      => Point { x: 215, y: 530 }
  :quay       => Point { x: 545, y: 520 }
}

pub view Scenery(hour: Hour, is_wednesday: Bool = false) {
  <g class="scenery hour-{hour}" class.wednesday={is_wednesday}>
    <Sky hour={hour}/>
    <Sea/>
    <Land/>
    for place in Place.all {
      <g transform="translate({doorstep(place).x} {doorstep(place).y})">
        <Building place={place}/>
      </g>
    }
    if is_wednesday {
      <path class="beam" d="M795 97L0 -70V96zM795 97L900 74V104z"/>
    } else {
      <Fog/>
    }
  </g>
}

view Sky(hour: Hour) {
  sun_height = [96, 62, 36, 24, 30, 48, 80, 122, 170][hour]

  <rect class="sky" width={width} height="200"/>
  <path
    class="stars"
    d="M40 30h1M110 18h1M215 40h1M290 16h1M372 48h1M450 22h1M530 56h1M600 20h1M668 64h1M735 24h1M862 44h1M880 96h1"
  />
  <path class="moon" d="M470 26a19 19 0 1 0 17 30a16 16 0 0 1 -17 -30"/>
  <circle class="sun" r="21" style.translate="{45 + hour * 90}px {sun_height}px"/>
  <g class="clouds" color="#fff">
    <path d="M230 52a14 14 0 0 1 22 -14a20 20 0 0 1 38 2a12 12 0 0 1 14 12z"/>
    <path d="M590 72a11 11 0 0 1 17 -11a16 16 0 0 1 30 2a10 10 0 0 1 12 9z"/>
  </g>
}

view Sea() {
  <rect color="#5fa8b8" y="130" width={width} height={height - 130}/>
  <path color="#519bae" d="M900 330C860 430 830 520 700 585C600 625 300 600 200 620H900z"/>
  <g class="waves" color="#d8f0ee">
    for i, (x, y) in [
      (690, 146), (850, 330), (835, 450), (800, 570), (400, 598), (690, 600), (860, 520),
    ]
        key i {
      <path class="line" d="M{x} {y}q6 -6 12 0t12 0t12 0"/>
    }
  </g>
}

view Fog() {
  <g class="fog" color="#fff">
    for i, (x, y) in [(800, 596), (890, 560), (690, 622), (905, 480), (900, 610)] key i {
      <ellipse cx={x} cy={y} rx="105" ry="26"/>
    }
  </g>
}

view Land() {
  <path color="#8fb595" d="M200 140C280 70 380 78 450 112C510 92 590 104 650 150V200H200z"/>
  <path color="#cde6e2" d="M0 430H476C452 580 260 614 0 598z"/>
  <path color="#f0dcab" d="M0 430H460C440 560 260 598 0 582z"/>
  <path
    color="#8d8578"
    d="M700 200H884C894 270 850 305 812 322C822 380 818 440 776 474C720 500 660 480 610 474L450 470z"
  />
  <path
    color="#a9c98a"
    d="M0 112C70 66 190 62 280 122C390 126 520 112 630 146C670 160 700 182 738 176C780 156 868 156 882 208C888 262 842 288 804 304C812 360 812 424 770 456C716 480 660 462 610 460C540 470 480 478 430 474C330 490 240 440 140 468C90 480 40 470 0 462z"
  />
  <path color="#9bbf7d" d="M0 250C60 225 150 240 215 262C150 290 60 285 0 300z"/>
  <path
    class="line road"
    color="#ead9b4"
    d="M140 186C220 232 280 214 355 212S490 222 560 217S690 262 795 222M115 372C200 400 280 388 370 386S600 410 690 396M355 212C380 260 470 250 480 300S490 430 530 480M560 217C640 250 600 330 610 400M255 392C262 430 232 450 222 478M200 212C225 270 240 330 225 390"
  />
  for i, (x, y) in [
    (36, 190), (270, 176), (458, 178), (60, 268), (285, 300), (655, 215), (440, 440), (770, 305),
    (30, 440),
  ]
      key i {
    <Tree x={x} y={y}/>
  }
  <g transform="translate(552 345) scale(.62)">
    <House half={30} tall={38} wall="#e9c9a8" roof="#8a6a5c"/><Window x={-6} y={-28}/>
  </g>
  <g transform="translate(218 172) scale(.55)">
    <House half={30} tall={38} wall="#f3ead6" roof="#b59a5a"/><Window x={-6} y={-28}/>
  </g>
}

view Tree(x: Int, y: Int) {
  <g transform="translate({x} {y})">
    <rect color="#7a5b43" x="-2" y="-12" width="4" height="12"/>
    <circle color="#5f9468" cy="-24" r="14"/>
    <circle color="#74a876" cx="-5" cy="-28" r="8"/>
  </g>
}

view House(half: Int, tall: Int, wall: Literal, roof: Literal) {
  <ellipse color="#7ea36b" rx={half + 10} ry="6"/>
  <rect color={wall} x={-half} y={-tall} width={half * 2} height={tall}/>
  <path color={roof} d="M{-half - 6} {-tall}l16 -24h{half * 2 - 20}l16 24z"/>
}

view Window(x: Int, y: Int) {
  <rect class="window" x={x} y={y} width="12" height="14" rx="2"/>
}

view Door(x: Int, color: Literal) {
  <path color={color} d="M{x - 8} 0v-19a8 8 0 0 1 16 0v19z"/>
}

view Building(place: Place) {
  match place {
    :inn => <Inn/>
    :bakery => <Bakery/>
    :post => <PostOffice/>
    :chapel => <Chapel/>
    :quay => <Quay/>
    :yard => <Boatyard/>
    :mill => <Mill/>
    :beach => <Beach/>
    :lighthouse => <Lighthouse/>
  }
}

view Inn() {
  <rect color="#8a5a48" x="26" y="-100" width="11" height="22"/>
  <House half={56} tall={64} wall="#f7efdc" roof="#a8503c"/>
  <path class="line" color="#6b4a38" d="M-55 -35H55M-55 -63V-1M55 -63V-1M56 -52h22"/>
  <rect color="#28586a" x="62" y="-49" width="15" height="16" rx="2"/>
  for x in [-44, -19, 7, 32] { <Window x={x} y={-57}/> }
  for x in [-44, 32] { <Window x={x} y={-26}/> }
  <Door x={0} color="#28586a"/>
}

view Bakery() {
  <rect color="#8a5a48" x="16" y="-90" width="12" height="22"/>
  <path class="line smoke" color="#fff" d="M22 -95q-7 -7 0 -13t0 -13"/>
  <House half={44} tall={54} wall="#f2c4b0" roof="#6d5a6b"/>
  <rect class="window" x="-36" y="-28" width="42" height="20" rx="2"/>
  <Door x={26} color="#8a5a48"/>
  <path color="#fff8ec" d="M-42 -44h84l6 14h-96z"/>
  <path
    color="#d1604d"
    d="M-42 -44h12l-4 14h-14zM-18 -44h12l-1 14h-14zM6 -44h12l3 14h-14zM30 -44h12l6 14h-14z"
  />
}

view PostOffice() {
  <House half={44} tall={50} wall="#c97b5a" roof="#4f6272"/>
  <path color="#f7efdc" d="M-17 -50v-14l17 -15l17 15v14z"/>
  <circle color="#fff" cy="-60" r="9"/>
  <path class="line" color="#33404a" d="M0 -66v6l4 2"/>
  for x in [-33, 21] { <Window x={x} y={-35}/> }
  <Door x={0} color="#33404a"/>
  <path color="#c8382e" d="M52 2v-20a6 6 0 0 1 12 0v20z"/>
}

view Chapel() {
  <House half={44} tall={42} wall="#d9d5c8" roof="#5d6b78"/>
  <rect color="#e8e4d8" x="-46" y="-92" width="32" height="92"/>
  <path color="#4f5c69" d="M-50 -92l20 -34l20 34z"/>
  <path color="#3c4650" d="M-39 -62v-15a9 9 0 0 1 18 0v15z"/>
  <path color="#e2b447" d="M-37 -65q2 -2 2 -8a5 5 0 0 1 10 0q0 6 2 8z"/>
  for x in [-2, 22] { <Window x={x} y={-31}/> }
  <Door x={-30} color="#6b4a38"/>
  for x in [-62, -55, 52, 60] { <circle color="#ea8fb0" cx={x} cy={x % 3 - 2} r="3.5"/> }
}

view Lighthouse() {
  <g transform="translate(38 0) scale(.7)">
    <House half={32} tall={38} wall="#f7efdc" roof="#4f6272"/>
    <Window x={2} y={-28}/>
  </g>
  <path color="#fbf6ea" d="M-24 0l9 -104h30l9 104z"/>
  <path color="#c8483a" d="M-21.5 -30l2 -22h39l2 22zM-17.6 -74l1.7 -19h31.800l1.7 19z"/>
  <rect class="lamp" x="-11" y="-128" width="22" height="20"/>
  <path color="#33404a" d="M-21 -109h42v6h-42zM-15 -127l15 -14l15 14z"/>
  <Door x={0} color="#33404a"/>
}

view Mill() {
  <path color="#5fa8b8" d="M-115 -32C-80 -40 -50 -30 -44 -8C-44 20 -80 26 -115 20z"/>
  <g class="gate"><rect color="#6b4a38" x="-102" y="-26" width="20" height="38"/></g>
  <path class="line" color="#4a3428" d="M-104 18v-58h24v58"/>
  <House half={38} tall={58} wall="#b9a98f" roof="#7c5a44"/>
  for x in [-20, 12] { <Window x={x} y={-49}/> }
  <Door x={16} color="#4a3428"/>
  <g transform="translate(-44 -20)">
    <g class="wheel" color="#5c4030">
      <circle class="line" r="23"/>
      <path class="line" d="M-28 0H28M0 -28V28M-20 -20L20 20M-20 20L20 -20"/>
    </g>
  </g>
}

view Boatyard() {
  <ellipse color="#7ea36b" rx="66" ry="6"/>
  <path color="#5d8a94" d="M-58 0v-46l38 -30l38 30v46z"/>
  <path class="line eaves" color="#35505a" d="M-63 -43l43 -34l43 34"/>
  <rect color="#2c4048" x="-40" y="-36" width="40" height="36"/>
  <Window x={-26} y={-58}/>
  <path
    class="line"
    color="#6b4a38"
    d="M38 0l5 -12l5 12M70 0l5 -12l5 12M36 -30v-10M50 -30v-12M64 -30v-12M78 -30v-10"
  />
  <path color="#d9a45b" d="M22 -32h76q-8 22 -26 22h-36q-12 -4 -14 -22z"/>
}

const hut_colors: [Literal; 3] = ["#d1604d", "#e2b447", "#4f8fa8"]

view Beach() {
  for i, stripe in hut_colors key i {
    <g transform="translate({i * 32 - 130} -6)">
      <path color={stripe} d="M-13 0v-26l13 -11l13 11v26z"/>
      <rect color="#fff8ec" x="-5" y="-19" width="10" height="19"/>
    </g>
  }
  <path color="#3f6d7d" d="M70 -6q6 -20 30 -20t34 20z"/>
  <path color="#9a9284" d="M150 -2q4 -13 14 -11t10 11zM-176 22q5 -12 13 -9t8 9z"/>
}

view Quay() {
  <path class="line eaves" color="#5c4030" d="M-64 10v18M-20 10v18M24 10v18M68 10v18"/>
  <path color="#8a6a4c" d="M-74 8h150v9h-150z"/>
  <path color="#d3b583" d="M-62 -56h126l12 66h-150z"/>
  <path
    class="line planks"
    color="#b3935f"
    d="M-64 -45H66M-66 -34H68M-68 -23H70M-70 -12H72M-72 -1H74"
  />
  <path color="#8a5a3a" d="M-58 -36v-24h22v24zM-34 -36v-14h16v14z"/>
  <path class="line" color="#33404a" d="M58 -20v-52h-10M70 -4q10 12 22 4"/>
  <circle class="window" cx="47" cy="-66" r="5"/>
  <g class="ferry">
    <rect color="#d1604d" x="134" y="-48" width="14" height="22"/>
    <rect color="#fbf6ea" x="106" y="-30" width="68" height="28" rx="3"/>
    for x in [114, 134, 154] { <Window x={x} y={-24}/> }
    <path color="#28415a" d="M84 -6h120q-6 26 -26 28h-82q-10 -8 -12 -28z"/>
  </g>
}
