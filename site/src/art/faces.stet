// Portraits. Sleepers are drawn with their eyes shut, and those who remember with them open.
import ../rules/cast { Person }
import ../rules/heart { Stance }

data Looks { skin: Literal, hair: Literal, coat: Literal }

table looks(person: Person) -> Looks {
  :you    => Looks { skin: "#e3b48c", hair: "#4a3428", coat: "#f2b92f" }
  :mara   => Looks { skin: "#b57a52", hair: "#2b1d1a", coat: "#dd6f8b" }
  :ines   => Looks { skin: "#dba478", hair: "#1f1a20", coat: "#2f5596" }
  :felix  => Looks { skin: "#f4cba8", hair: "#c8642c", coat: "#c8382e" }
  :tobias => Looks { skin: "#e8b596", hair: "#eeeae0", coat: "#2c7f86" }
  :agnes  => Looks { skin: "#f0cdb4", hair: "#c4c4d0", coat: "#85579f" }
  :pip    => Looks { skin: "#8f5d3e", hair: "#241815", coat: "#4f9e45" }
  :bram   => Looks { skin: "#d49a70", hair: "#5c3a22", coat: "#9a6a35" }
}

// A head and shoulders in a circle, to go beside text.
pub view Portrait(person: Person, stance: Stance = :restless) {
  <svg class="portrait {stance.name}" viewBox="-20 -21 40 40" aria-hidden="true">
    <circle r="30" fill={looks(person).coat} opacity="0.3"/>
    <ellipse cy="24" rx="17" ry="13" fill={looks(person).coat}/>
    <Head person={person} stance={stance}/>
  </svg>
}

// A whole person, standing on the origin.
pub view Figure(person: Person, stance: Stance) {
  if person == :agnes { <Bosun/> }
  <ellipse rx="13" ry="4" fill="#0003"/>
  <path d="M-12 -1q0 -24 12 -24t12 24z" fill={looks(person).coat} stroke="#fff" stroke-width="1.5"/>
  <g transform="translate(0 -33)">
    <circle r="13.5" fill="#fff"/>
    <Head person={person} stance={stance}/>
  </g>
}

// Agnes's old dog sits at her heel.
view Bosun() {
  <g transform="translate(19 3)" stroke="#fff" stroke-width="1">
    <path d="M-7 0q-1 -14 5 -14q7 2 9 11q4 -1 4 -6q3 8 -4 9z" fill="#b98a52"/>
    <circle cx="-1" cy="-16" r="6" fill="#b98a52"/>
    <g stroke="none">
      <path d="M-6 -20q-5 3 -2 9q3 -3 2 -9M4 -20q5 3 2 9q-3 -3 -2 -9" fill="#5c3a22"/>
      <ellipse cx="-1" cy="-13.5" rx="3" ry="2.5" fill="#eeeae0"/>
      <path
        d="M-3.5 -17.5h0M1.5 -17.5h0M-1 -14.5h0"
        stroke="#2b1d1a"
        stroke-width="1.7"
        stroke-linecap="round"
      />
    </g>
  </g>
}

view Head(person: Person, stance: Stance) {
  Looks { skin, hair, .. } = looks(person)

  <path d={hair_behind(person)} fill={hair}/>
  <circle r="12" fill={skin}/>
  <path d={hair_in_front(person)} fill={hair}/>
  <Hat person={person}/>
  <g fill="none" stroke="#2b1d1a" stroke-width="1.2" stroke-linecap="round">
    if stance == :asleep {
      <path d="M-7 0q2.5 2.5 5 0M2 0q2.5 2.5 5 0"/>
    } else {
      <path d="M-4.5 -.5v1M4.5 -.5v1" stroke-width="3"/>
    }
    if person == :agnes {
      <path d="M-.5 0a4 4 0 1 0 0 .1M8.5 0a4 4 0 1 0 0 .1" stroke-width=".7"/>
    }
    <path d={mouth(stance)}/>
  </g>
}

table mouth(stance: Stance) -> Str {
  :asleep           => "M-2 6.500q2 1 4 0"
  :restless         => "M-2.5 6q2.5 2 5 0"
  :prefers_the_loop => "M-3 7q4 .5 6 -2"
  :ready            => "M-4 5.500q4 4.5 8 0"
}

table hair_behind(person: Person) -> Str {
  :mara  => "M-13 -6a8 8 0 0 0 2 16h22a8 8 0 0 0 2 -16z"
  :ines  => "M-13 -6v16q4 3 7 0h12q3 3 7 0v-16z"
  :agnes => "M-5.5 -14a5.5 5.5 0 1 1 11 0z"
  else   => "M0 0"
}

table hair_in_front(person: Person) -> Str {
  :tobias => "M-12 -3q-2 19 12 19t12 -19q-2 8 -7 7q-5 -2 -10 0q-5 1 -7 -7z"
  :bram   => "M-12 -2q1 -6 3 -7v7zM12 -2q-1 -6 -3 -7v7zM-8 6q3 -5 8 -3q5 -2 8 3q-5 0 -8 -1.500q-3 1.5 -8 1.500z"
  :pip    => "M-12 -2q-4 -7 2 -9q0 -6 6 -4q4 -4 8 0q6 -2 6 4q6 2 2 9q-3 -5 -12 -4t-12 4z"
  else    => "M-12.5 0a12.5 13 0 0 1 25 0q-4 -6 -12.5 -7q-8.5 1 -12.5 7z"
}

view Hat(person: Person) {
  match person {
    :you => <path d="M-18 -3l7 -5a11 11 0 0 1 22 0l7 5q-18 -5 -36 0z" fill="#f2b92f"/>
    :mara => <path d="M-10 -7v-5a5 5 0 0 1 3 -8q7 -4 14 0a5 5 0 0 1 3 8v5z" fill="#fffaf0"/>
    :ines => {
      <path d="M-11 -8l-4 -6q15 -7 30 0l-4 6z" fill="#fffaf0"/>
      <path d="M-12 -9h24v3q-12 4 -24 0z" fill="#1d2f55"/>
    }
    :felix => <path d="M-11 -6v-9h22v6l6 3z" fill="#33404a"/>
    :tobias => <path d="M-12.5 -4a12.5 12 0 0 1 25 0z" fill="#1f5c62"/>
    :agnes | :pip | :bram => {}
  }
}
