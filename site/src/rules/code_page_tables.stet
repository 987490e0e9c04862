// What the bytes 0x80 to 0xFF mean in each code page, sixteen to a row. Where Windows leaves a byte
// undefined, it stands for the control character with the same number, as it does in a browser.

// No character comes twice. The build tests this of each table.
pub type UpperHalf = List<Char>
  where it.size == 128 and every at in 0..128 { it.find(it[at]) == at }

fn chars_of(rows: [Str]) -> UpperHalf { rows.flat_map(row => row.char_list()) }

pub const latin_1: UpperHalf = List.filled_by(128, index => Char(u8(128 + index)))

pub const windows_1252: UpperHalf = chars_of([
  "€\u{81}‚ƒ„…†‡ˆ‰Š‹Œ\u{8d}Ž\u{8f}",
  "\u{90}‘’“”•–—˜™š›œ\u{9d}žŸ",
  "\u{a0}¡¢£¤¥¦§¨©ª«¬\u{ad}®¯",
  "°±²³´µ¶·¸¹º»¼½¾¿",
  "ÀÁÂÃÄÅÆÇÈÉÊËÌÍÎÏ",
  "ÐÑÒÓÔÕÖ×ØÙÚÛÜÝÞß",
  "àáâãäåæçèéêëìíîï",
  "ðñòóôõö÷øùúûüýþÿ",
])

pub const mac_roman: UpperHalf = chars_of([
  "ÄÅÇÉÑÖÜáàâäãåçéè",
  "êëíìîïñóòôöõúùûü",
  "†°¢£§•¶ß®©™´¨≠ÆØ",
  "∞±≤≥¥µ∂∑∏π∫ªºΩæø",
  "¿¡¬√ƒ≈∆«»…\u{a0}ÀÃÕŒœ",
  "–—“”‘’÷◊ÿŸ\u{2044}€‹›ﬁﬂ",
  "‡·‚„‰ÂÊÁËÈÍÎÏÌÓÔ",
  "\u{f8ff}ÒÚÛÙıˆ˜¯˘˙˚¸\u{02dd}˛ˇ",
])

pub const windows_1250: UpperHalf = chars_of([
  "€\u{81}‚\u{83}„…†‡\u{88}‰Š‹ŚŤŽŹ",
  "\u{90}‘’“”•–—\u{98}™š›śťžź",
  "\u{a0}ˇ˘Ł¤Ą¦§¨©Ş«¬\u{ad}®Ż",
  "°±˛ł´µ¶·¸ąş»Ľ\u{02dd}ľż",
  "ŔÁÂĂÄĹĆÇČÉĘËĚÍÎĎ",
  "ĐŃŇÓÔŐÖ×ŘŮÚŰÜÝŢß",
  "ŕáâăäĺćçčéęëěíîď",
  "đńňóôőö÷řůúűüýţ˙",
])

pub const windows_1251: UpperHalf = chars_of([
  "ЂЃ‚ѓ„…†‡€‰Љ‹ЊЌЋЏ",
  "ђ‘’“”•–—\u{98}™љ›њќћџ",
  "\u{a0}ЎўЈ¤Ґ¦§Ё©Є«¬\u{ad}®Ї",
  "°±Ііґµ¶·ё№є»јЅѕї",
  "АБВГДЕЖЗИЙКЛМНОП",
  "РСТУФХЦЧШЩЪЫЬЭЮЯ",
  "абвгдежзийклмноп",
  "рстуфхцчшщъыьэюя",
])

pub const dos_437: UpperHalf = chars_of([
  "ÇüéâäàåçêëèïîìÄÅ",
  "ÉæÆôöòûùÿÖÜ¢£¥₧ƒ",
  "áíóúñÑªº¿⌐¬½¼¡«»",
  "░▒▓│┤╡╢╖╕╣║╗╝╜╛┐",
  "└┴┬├─┼╞╟╚╔╩╦╠═╬╧",
  "╨╤╥╙╘╒╓╫╪┘┌█▄▌▐▀",
  "αßΓπΣσµτΦΘΩδ∞φε∩",
  "≡±≥≤⌠⌡÷≈°∙·√ⁿ²■\u{a0}",
])

pub const dos_850: UpperHalf = chars_of([
  "ÇüéâäàåçêëèïîìÄÅ",
  "ÉæÆôöòûùÿÖÜø£Ø×ƒ",
  "áíóúñÑªº¿®¬½¼¡«»",
  "░▒▓│┤ÁÂÀ©╣║╗╝¢¥┐",
  "└┴┬├─┼ãÃ╚╔╩╦╠═╬¤",
  "ðÐÊËÈıÍÎÏ┘┌█▄¦Ì▀",
  "ÓßÔÒõÕµþÞÚÛÙýÝ¯´",
  "\u{ad}±‗¾¶§÷¸°¨·¹³²■\u{a0}",
])
