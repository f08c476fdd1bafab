// What a zone's tab looks like.
import json { Json }

// These are solid shapes in a square of 100 units, since outlines fade first at a distance.
pub table Symbol | label: Str  | path: Str {
  star           | "Star"      | "M50 2 63 35 99 37 71 60 80 95 50 75 20 95 29 60 1 37 37 35Z"
  horseshoe      | "Horseshoe" | "M12 4H38C32 22 28 36 28 50a22 24 0 0 0 44 0C72 36 68 22 62 4H88V16H85C91 28 94 40 94 52a44 45 0 0 1-88 0C6 40 9 28 15 16H12Z"
  circle         | "Circle"    | "M4 50a46 46 0 1 0 92 0a46 46 0 1 0-92 0Z"
  triangle       | "Triangle"  | "M50 5 99 92H1Z"
  bolt           | "Bolt"      | "M40 0H80L60 36H90L28 100 42 58H12Z"
  crown          | "Crown"     | "M1 18 28 46 50 8 72 46 99 18 88 90H12Z"
  heart          | "Heart"     | "M50 95C18 68 2 52 2 32 2 4 40-2 50 26 60-2 98 4 98 32 98 52 82 68 50 95Z"
  plus           | "Plus"      | "M34 3H66V34H97V66H66V97H34V66H3V34H34Z"
  square         | "Square"    | "M9 9H91V91H9Z"
  moon           | "Moon"      | "M56 3A47 47 0 1 0 96 68 39 39 0 0 1 56 3Z"
  diamond        | "Diamond"   | "M50 0 90 50 50 100 10 50Z"
  flag           | "Flag"      | "M8 3H96L76 33 96 63H24V98H8Z"
  barn           | "Barn"      | "M50 3 84 20 97 50H88V95H64V60H36V95H12V50H3L16 20Z"
  drop           | "Drop"      | "M50 0C64 24 85 42 85 64a35 35 0 0 1-70 0C15 42 36 24 50 0Z"
  tree           | "Tree"      | "M50 0 80 40H67L95 78H60V100H40V78H5L33 40H20Z"
  hourglass      | "Hourglass" | "M8 4H92L59 50 92 96H8L41 50Z"
}

// `lettering` is the color of whatever is drawn on the ink.
pub table Ink | label: Str | color: Literal | lettering: Literal {
  red         | "Red"      | "#b01019"      | "#ffffff"
  yellow      | "Yellow"   | "#ffd21f"      | "#000000"
  blue        | "Blue"     | "#1446c0"      | "#ffffff"
  orange      | "Orange"   | "#ff8f26"      | "#000000"
  green       | "Green"    | "#08632f"      | "#ffffff"
  pink        | "Pink"     | "#ff9ccb"      | "#000000"
  purple      | "Purple"   | "#67209e"      | "#ffffff"
  sky         | "Sky"      | "#74d0fa"      | "#000000"
  brown       | "Brown"    | "#6b3b14"      | "#ffffff"
  lime        | "Lime"     | "#b2e33b"      | "#000000"
  black       | "Black"    | "#000000"      | "#ffffff"
  mint        | "Mint"     | "#5fe0bd"      | "#000000"
}

pub data Mark { name: Text, symbol: Symbol, ink: Ink }
pub Mark is Json
