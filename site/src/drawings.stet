// A line drawing of each kind of part, for people who know a fitting by sight and not by name.
import ../../share/catalogue { Hand, Kind }

// Each is the right-hand version, in a square of 64.
table outline(kind: Kind) -> Literal {
  :window_handle => "M19 26V13a5 5 0 0 0-10 0v38a5 5 0 0 0 10 0V38M14 15v1M14 48v1M15 26a6 6 0 0 0 0 12h9l8 3h21a4 4 0 0 0 0-8H34l-9-7z"
  :window_stay   => "M6 44h52v8H6zM12 44 36 12l5 4-21 28M31 30l15 14M13 48h1M32 48h1M50 48h1"
  :door_handle   => "M28 22a12 12 0 1 0 0 8M17 22a4 4 0 0 0 0 8h34v3a4 4 0 0 0 8 0v-4a7 7 0 0 0-7-7zM17 44a6 6 0 1 0 .1 0M17 48v4"
  :lock          => "M12 14h30v36H12zM42 8h4v48h-4zM46 20h10l-5 8h-5M46 35h11v8H46M26 23a4 4 0 1 0 .1 0M26 31v9"
  :hinge         => "M28 8h8v48h-8zM28 24h8M28 40h8M28 30H12v22h16M36 12h16v22H36M19 37v1M19 45v1M45 19v1M45 27v1"
  :tap           => "M10 56h24M16 56V22a16 15 0 0 1 32 0v5h-8v-5a8 7 0 0 0-16 0v34M16 42H6M44 34c-5 7-3 10 0 10s5-3 0-10"
  :shower        => "M12 58V20a12 12 0 0 1 22-6M26 28a12 12 0 0 1 20-13zM35 31l2 4M42 27l3 4M49 22l3 3M40 42l2 4M49 37l3 4M56 30l3 3"
  :flush_lever   => "M8 10h48v7H8zM11 17v23a6 6 0 0 0 6 6h30a6 6 0 0 0 6-6V17M27 46v12M37 46v12M35 24a3 3 0 1 0 .1 0M38 27l10 3"
  :drain         => "M32 8a24 24 0 1 0 .1 0M32 14a18 18 0 1 0 .1 0M25 25v14M32 22v20M39 25v14"
  :light_switch  => "M14 10h36a4 4 0 0 1 4 4v36a4 4 0 0 1-4 4H14a4 4 0 0 1-4-4V14a4 4 0 0 1 4-4M25 20h14v24H25zM25 34h14M16 32h1M47 32h1"
  :bracket       => "M8 8h7v48H8zM15 20h43v6H15M15 48l28-22M26 12a4 4 0 1 0 .1 0M39 12a4 4 0 1 0 .1 0M52 12a4 4 0 1 0 .1 0"
  :other         => "M20 11h24l12 21-12 21H20L8 32zM32 22a10 10 0 1 0 .1 0"
}

pub view Drawing(kind: Kind, hand: Hand = :either) {
  <svg class="drawing" class.flipped={hand == :left} viewBox="0 0 64 64" aria-hidden="true">
    <path d={outline(kind)}/>
  </svg>
}
