// An invented collection, which a curator can load into an empty catalog to try the desk out.
import calls
import server/backend { Tx }
import ../share/grams { Weight }
import ../share/terms { Condition, Part }
import ./access
import ./species { Names }
import ./specimens { Details }
import ./state { State }

table Animal | scientific: Str            | common: Str {
  dodo       | "Raphus cucullatus"        | "Dodo"
  auk        | "Pinguinus impennis"       | "Great auk"
  pigeon     | "Ectopistes migratorius"   | "Passenger pigeon"
  thylacine  | "Thylacinus cynocephalus"  | "Thylacine"
  huia       | "Heteralocha acutirostris" | "Huia"
  mammoth    | "Mammuthus primigenius"    | "Woolly mammoth"
}

// Each has a number, a species, a part, a condition, a weight, a reserve and a note.
const samples: List<(Str, Animal, Part, Condition, Weight, Weight, Str)> = [
  ("AV-1866.4", :dodo, :bone, :intact, 41.2, 38, "Left femur, Mare aux Songes"),
  ("AV-1866.7", :dodo, :bone, :intact, 28.6, 26, "Tarsometatarsus, Mare aux Songes"),
  ("AV-1866.12", :dodo, :bone, :broken, 12.4, 11.2, "Tibia shaft, snapped at both ends"),
  ("AV-1889.3", :dodo, :bone, :fragments, 3.1, 2.7, "Rib pieces from sieved marsh soil"),
  ("AV-1683.1", :dodo, :skin, :intact, 1.85, 1.75, "Dried skin from the head"),
  ("AV-1844.2", :auk, :skin, :intact, 310, 309, "Mounted adult, Eldey"),
  ("AV-1863.9", :auk, :bone, :broken, 18.9, 15, "Humerus, Funk Island"),
  ("AV-1863.15", :auk, :bone, :fragments, 7.25, 4, "Sternum pieces, Funk Island"),
  ("AV-1831.1", :auk, :eggshell, :intact, 43.5, 43.4, "Blown egg, heavily scrawled"),
  ("AV-1840.6", :auk, :eggshell, :fragments, 2.2, 1.5, "Pieces of an egg dropped in 1912"),
  ("AV-1878.21", :pigeon, :feather, :intact, 0.42, 0.36, "Tail feather, adult male"),
  ("AV-1878.22", :pigeon, :feather, :intact, 0.39, 0.34, "Primary, adult female"),
  ("AV-1884.5", :pigeon, :feather, :broken, 0.31, 0.15, "Moth-eaten secondaries"),
  ("AV-1884.6", :pigeon, :skin, :broken, 38, 35, "Study skin, split along the belly"),
  ("MA-1902.11", :thylacine, :tooth, :intact, 4.8, 4.4, "Upper canine"),
  ("MA-1911.3", :thylacine, :tooth, :broken, 2.15, 1.9, "Molar with a cracked root"),
  ("MA-1923.8", :thylacine, :skin, :intact, 640, 635, "Flat pelt, tanned"),
  ("MA-1923.9", :thylacine, :hair, :fragments, 0.9, 0.3, "Loose hair from the pelt's box"),
  ("AV-1892.14", :huia, :feather, :intact, 0.55, 0.55, "Tail feather. A taonga, never to be cut"),
  ("AV-1895.2", :huia, :skin, :broken, 61, 58, "Study skin, one foot detached"),
  ("PA-1908.1", :mammoth, :tooth, :intact, 3850, 3700, "Third molar, North Sea"),
  ("PA-1931.17", :mammoth, :tooth, :fragments, 460, 200, "Separated enamel plates"),
  ("PA-1908.4", :mammoth, :hair, :broken, 14, 8, "Guard hairs, Siberia"),
]

export mutation load(edit db: State, edit tx: Tx) {
  access.writer(tx).check_has(:curate)
  if db.specimens.size() > 0 {
    fail calls.invalid("The sample collection can only be loaded into an empty catalog.")
  }

  for (number, animal, part, condition, weight, reserve, note) in samples {
    names = Names { scientific: animal.scientific, common: animal.common }
    species_id = species.find_or_add(edit db, edit tx, names)
    shelf = "Cabinet {Int(animal) + 1}, drawer {Int(part) + 1}"
    details = Details { number, species_id, part, condition, weight, reserve, shelf, note }
    _ = specimens.list_new(edit db, edit tx, details)
  }
}
