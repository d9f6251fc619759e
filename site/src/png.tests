import codec

// These are the parts of a picture of one pixel, and the chunks for 72 and 300 pixels to the inch.
const start = "89504e470d0a1a0a0000000d49484452000000010000000108000000003a7e9b55"
const rest = "0000000a49444154789c63f80f0001010100b138f6140000000049454e44ae426082"
const coarse = "000000097048597300000b1300000b1301009a9c18"
const fine = "000000097048597300002e2300002e230178a53f76"

fn marked(hex: Str) -> Text? {
  codec.hex(try with_resolution(codec.from_hex(hex) else panic("not hex"), 11_811))
}

expect marked("{start}{each("", coarse)}{rest}") == "{start}{fine}{rest}"
expect marked(each("", "{start}00", "{start}{rest[..30]}")) is none
