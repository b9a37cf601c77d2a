// What a press on the gong's face can do. A press on the rim is always the bow's.
import ./grain { Kind }

pub table Tool | title: Str | pours: Kind? | advice: Str {
  finger       | "Finger"   | none         | "Tap the gong to rest a finger. Drag it about, or tap it to lift it."
  mallet       | "Mallet"   | none         | "Tap the gong to strike it, and many patterns ring at once. Hold to roll."
  poppy        | "Poppy"    | :poppy       | "Hold to pour poppy seeds. They stir at a whisper, and draw fine lines."
  salt         | "Salt"     | :salt        | "Hold to pour salt. It takes more shaking, and edges the lines in white."
  pepper       | "Pepper"   | :pepper      | "Hold to pour peppercorns. They’re slow to start, and then they bound."
}

// How many grains come out of a jar at each shake.
pub table pinch(kind: Kind) -> Size {
  :poppy  => 80
  :salt   => 60
  :pepper => 1
}

// How many grains are on the gong when the table is laid.
pub table helping(kind: Kind) -> Size {
  :poppy  => 6000
  :salt   => 4000
  :pepper => 24
}
