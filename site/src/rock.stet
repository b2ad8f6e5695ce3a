// The kinds of sediment. Densities are in hundredths of the salt's. Every rock is heavier than
// salt, which is why a basin that has begun to sink goes on sinking as it fills.
pub table Rock | label: Str  | density: Int | is_porous: Bool | color: u32 {
  sand         | "Sand"      | 120          | true            | 0xe8c078
  red_sand     | "Red sand"  | 122          | true            | 0xd4805c
  limestone    | "Limestone" | 118          | true            | 0xb5d4bf
  ironstone    | "Ironstone" | 145          | true            | 0xb0628c
  clay         | "Clay"      | 120          | false           | 0x5d7397
}
