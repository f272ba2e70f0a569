// The crowd of motorists, who do whatever the voice says.
import ./atlas { Leg, Place }
import ./evidence { Minute }

const names: List<Text> = [
  "Mrs Abbot", "Mr Bunce", "Dr Chaudhry", "Miss Dimmock", "Father Egan", "Mr Fothergill",
  "Major Gubbins", "Ms Hartley", "Prof Ito", "Mr Jellicoe", "Nurse Kowalski", "Lady Lumley",
  "Mr Mbeki", "Mrs Nuttall", "Judge Okafor", "Constable Pike", "Miss Quill", "Mr Rossi",
  "Councillor Stubbs", "Mrs Tran", "Mr Underhill", "Dr Varga", "Old Wilf", "Ms Yilmaz",
]

// A stranded motorist waits this long for further instructions, and only then tells the voice.
pub const minutes_to_complain = 20

pub type Progress =
  | resting(until: Minute)
  | driving(leg: Leg, until: Minute)
  | stranded(leg: Leg, since: Minute)

// `place` is where the motorist is, or else where they last set off from.
pub data Motorist { name: Text, place: Place, destination: Place, progress: Progress }

// They begin spread around the valley, and leave a minute apart.
pub fn crowd() -> List<Motorist> {
  List.filled_by(names.size, i => {
    place = Place.all[i % Place.all.size]
    Motorist { name: names[i], place, destination: place, progress: :resting(i + 1) }
  })
}
