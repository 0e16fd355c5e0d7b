// The encodings that an old command is likely to take UTF-8 for.
pub table Encoding | title: Str {
  latin_1          | "Latin-1"
  windows_1252     | "Windows-1252"
  mac_roman        | "Mac Roman"
  dos_437          | "DOS code page 437"
  dos_850          | "DOS code page 850"
  seven_bit        | "7-bit ASCII"
}

// The characters of bytes 80 to ff. A byte that Windows-1252 leaves undefined has a control code.
const windows_1252_high: List<Char> = (
  "€\u{81}‚ƒ„…†‡ˆ‰Š‹Œ\u{8d}Ž\u{8f}\u{90}‘’“”•–—˜™š›œ\u{9d}žŸ"
    + "\u{a0}¡¢£¤¥¦§¨©ª«¬\u{ad}®¯°±²³´µ¶·¸¹º»¼½¾¿"
    + "ÀÁÂÃÄÅÆÇÈÉÊËÌÍÎÏÐÑÒÓÔÕÖ×ØÙÚÛÜÝÞß"
    + "àáâãäåæçèéêëìíîïðñòóôõö÷øùúûüýþÿ"
).char_list()

const mac_roman_high: List<Char> = (
  "ÄÅÇÉÑÖÜáàâäãåçéèêëíìîïñóòôöõúùûü"
    + "†°¢£§•¶ß®©™´¨≠ÆØ∞±≤≥¥µ∂∑∏π∫ªºΩæø"
    + "¿¡¬√ƒ≈∆«»…\u{a0}ÀÃÕŒœ–—“”‘’÷◊ÿŸ\u{2044}€‹›ﬁﬂ"
    + "‡·‚„‰ÂÊÁËÈÍÎÏÌÓÔ\u{f8ff}ÒÚÛÙıˆ˜¯˘˙˚¸\u{02dd}˛ˇ"
).char_list()

const dos_437_high: List<Char> = (
  "ÇüéâäàåçêëèïîìÄÅÉæÆôöòûùÿÖÜ¢£¥₧ƒ"
    + "áíóúñÑªº¿⌐¬½¼¡«»░▒▓│┤╡╢╖╕╣║╗╝╜╛┐"
    + "└┴┬├─┼╞╟╚╔╩╦╠═╬╧╨╤╥╙╘╒╓╫╪┘┌█▄▌▐▀"
    + "αßΓπΣσµτΦΘΩδ∞φε∩≡±≥≤⌠⌡÷≈°∙·√ⁿ²■\u{a0}"
).char_list()

const dos_850_high: List<Char> = (
  "ÇüéâäàåçêëèïîìÄÅÉæÆôöòûùÿÖÜø£Ø×ƒ"
    + "áíóúñÑªº¿®¬½¼¡«»░▒▓│┤ÁÂÀ©╣║╗╝¢¥┐"
    + "└┴┬├─┼ãÃ╚╔╩╦╠═╬¤ðÐÊËÈıÍÎÏ┘┌█▄¦Ì▀"
    + "ÓßÔÒõÕµþÞÚÛÙýÝ¯´\u{ad}±‗¾¶§÷¸°¨·¹³²■\u{a0}"
).char_list()

// Returns none if the encoding has no character for the byte.
pub fn Encoding.decode(self, byte: u8) -> Char? {
  if byte < 0x80 { return Char(byte) }
  index = byte - 0x80
  match self {
    :latin_1 => Char(byte)
    :windows_1252 => if windows_1252_high[index] is '\u{80}'..='\u{9f}' {
      none
    } else {
      windows_1252_high[index]
    }
    :mac_roman => mac_roman_high[index]
    :dos_437 => dos_437_high[index]
    :dos_850 => dos_850_high[index]
    :seven_bit => Char(index)
  }
}

test "each table has a character for every high byte" {
  for high in [windows_1252_high, mac_roman_high, dos_437_high, dos_850_high] {
    expect high.size == 128
  }
}
