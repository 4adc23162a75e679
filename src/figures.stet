// The forms of the numbers in a card or a polar file, which tell their lines from a log's.

pub fn is_whole_number(word: [u8]) -> Bool { word.parse_digits(10) is not none }

pub fn is_speed(word: [u8]) -> Bool {
  word.cut('.') is (whole, some(hundredths))
    and is_whole_number(whole)
    and is_whole_number(hundredths)
    and hundredths.size == 2
}

pub fn is_target_angle(word: [u8]) -> Bool {
  word.parse_digits(10) is some(degrees) and degrees <= 180 and degrees % 5 == 0
}
