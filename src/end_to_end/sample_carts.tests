// Carts that earlier programs wrote, in base64. Today's program can't make them again, so keep
// their bytes. The older ones are from when he split words at "&" and left off a number's sign.
import codec
import server/scenarios { write_file }

pub fn write_cart(path: Str, cart: Str) {
  write_file(path, codec.from_base64(cart) else panic("not base64"))
}

// Written before he could fix words. It has one line, and "Coffee, teh end." is in the cart.
pub const from_before_fix = """
  VGhlIG5pZ2h0IHN3ZWVwZXIncyBjYXJ0LCBmb3JtYXQgMQofAQAAAAAAAKD0jPMAvfSeK4SEEVwZ2Mci62BgYAGEhBFcGdjH
  IuuhAhcyi47AFiuCIy899kBjY0N0aGVBIABjRGdvb2RBIABjRmNvZmZlZUAAYGABhIQRXBnYxyLroQIXMouOwBYrgiMvPfZA
  Y2NGY29mZmVlQSAAY0Nmb3JBIABjRG9uY2VAAGBgAYSEEVwZ2Mci66ECFzKLjsCgM4IjLz32QGNjRkNvZmZlZUIsIABjQ3Rl
  aEEgAGNDZW5kQS4BoQQkH/Rhv3kYngEAAVBDb2ZmZWUsIHRlaCBlbmQuoQKqeVqng/RhSWo99gAAY2NDdGhlQSAAY0Rnb29k
  QSAAY0Zjb2ZmZWVAAIP0YUlqPfYAAWNjRmNvZmZlZUEgAGNDZm9yQSAAY0RvbmNlQAAB
  """

// It has "cheap B&B rooms".
pub const older_rooms = """
  VGhlIG5pZ2h0IHN3ZWVwZXIncyBjYXJ0LCBmb3JtYXQgMQpOAAAAAAAAAIHfW4QAs6eoyIWEEVwZSbLYxyLrYGBgYAGFhBFc
  GUmy2Mci66ECFzKLjsAWK4IjLz32QGRjRWNoZWFwQSAAY0FCQSYAY0FCQSAAY0Vyb29tc0AAYGBgAQ==
  """

// It has "£5 for rain" and "rain costs 50%".
pub const older_signs = """
  VGhlIG5pZ2h0IHN3ZWVwZXIncyBjYXJ0LCBmb3JtYXQgMQqAAAAAAAAAAAB2K+EA0GjdjoWEEVwZSbLYxyLrYGBgYAGFhBFc
  GUmy2Mci66ECFzKLjsAWK4IjLz32QsKjY2NBNUEgAGNDZm9yQSAAY0RyYWluQABgYGABhYQRXBlJstjHIuuhAhcyi47AFiuC
  Iy899kBjY0RyYWluQSAAY0Vjb3N0c0EgAGNCNTBBJQBgYGAB
  """

// It has a page, "tea at 20°C", and "we r in R&D".
pub const older_pages = """
  VGhlIG5pZ2h0IHN3ZWVwZXIncyBjYXJ0LCBmb3JtYXQgMQqDAAAAAAAAAARDVkAAWC9vZYWEEVwZSbLYxyLroQIXMouOwSt7
  SW5vdGVzLnR4dIIjLz32QGRjQ3RlYUEgAGNCYXRBIABjQjIwQsKwAGNBQ0AAYGBgAYWEEVwZSbLYxyLroQIXMouOwBYrgiMv
  PfZAZWNCd2VBIABjQXJBIABjQmluQSAAY0FSQSYAY0FEQABgYGAB
  """

// It has two lines whose words were split. A page, "tea at 20°C", and "we r in R&D" are unused.
pub const older_lines = """
  VGhlIG5pZ2h0IHN3ZWVwZXIncyBjYXJ0LCBmb3JtYXQgMQqNAgAAAAAAADk1T1YAFzS+RYWEEVwZSbLYxyLroQIXMouOwSt7
  SnByaWNlcy50eHSCIy899kBkY0N0ZWFBIABjQmF0QSAAY0IyMELCsABjQUNAAGBgYAGFhBFcGUmy2Mci66ECFzKLjsAWK4Ij
  Lz32QGRjRnN0YXllZEEgAGNCYXRBIABjQUJBJgBjQUJAAGBgYAGFhBFcGUmy2Mci66ECFzKLjsAWK4IjLz32QGNjQUJBIABj
  QmlzQSAAY0Rob21lQABgYGABhYQRXBlJstjHIuuhAhcyi47AoDOCIy899kBiY0RIb21lQiwgAGNGc3RheWVkQS4BoQQkH/Rh
  v3kYngEAAU1Ib21lLCBzdGF5ZWQuYKECqnlap4P0YUlqPfYAAWNjRnN0YXllZEEgAGNCYXRBIABjQUJBJgCD9GFJaj32AAJj
  Y0FCQSAAY0Jpc0EgAGNEaG9tZUAAAYWEEVwZSbLYxyLroQIXMouOwBYrgiMvPfZCwqNjY0E1QSAAY0Nmb3JBIABjRHJhaW5A
  AGBgYAGFhBFcGUmy2Mci66ECFzKLjsAWK4IjLz32QGRjRHJhaW5BIABjRWNvc3RzQSAAY0I1MEIlIABjRG1vcmVAAGBgYAGF
  hBFcGUmy2Mci66ECFzKLjsCgM4IjLz32QGFjRFJhaW5BLgGhBCQf9GG/eRieAgEBRVJhaW4uYKECqnlap4P0YUlqPfYABGNj
  QTVBIABjQ2ZvckEgAGNEcmFpbkAAg/RhSWo99gAFZGNEcmFpbkEgAGNFY29zdHNBIABjQjUwQiUgAGNEbW9yZUAAAYWEEVwZ
  SbLYxyLroQIXMouOwBYrgiMvPfZAZWNCd2VBIABjQXJBIABjQmluQSAAY0FSQSYAY0FEQABgYGAB
  """

// Its second line repeats three words of its first, from a scrap that had "B&B" as two words.
pub const older_repeat = """
  VGhlIG5pZ2h0IHN3ZWVwZXIncyBjYXJ0LCBmb3JtYXQgMQogAgAAAAAAAN/XKV4AXAwzAoWEEVwZSbLYxyLrYGBgYAGFhBFc
  GUmy2Mci66ECFzKLjsAWK4IjLz32QGRjRWNoZWFwQSAAY0FCQSYAY0FCQSAAY0Vyb29tc0AAYGBgAYWEEVwZSbLYxyLrYGBg
  YAKFhBFcGUmy2Mci66ECFzKLjsAWK4IjLz32QGNjRGRhbXBBIABjRWNoZWFwQSAAY0NCJkJAAGBgYAKFhBFcGUmy2Mci66EC
  FzKLjsAWK4IjLz32QGNjQ0ImQkEgAGNFcm9vbXNBIABjR2Zsb29kZWRAAGBgYAKFhBFcGUmy2Mci66ECFzKLjsCgM4IjLz32
  QGFjRFJhaW5BLgGhBCQf9GG/eRieAQACRVJhaW4uYKECqnlap4P0YUlqPfYAAWNjRGRhbXBBIABjRWNoZWFwQSAAY0NCJkJA
  AIP0YUlqPfYAAmNjQ0ImQkEgAGNFcm9vbXNBIABjR2Zsb29kZWRAAAKFhBFcGUmy2Mci66ECFzKLjsAWK4IjLz32QGNjRXJv
  b21zQSAAY0J0b0EgAGNDbGV0QABgYGAChYQRXBlJstjHIuuhAhcyi47AoDOCIy899kBhY0VSb29tc0EuAaEEJB/0Yb95GJ4C
  AQJGUm9vbXMuYKECqnlap4P0YUlqPfYAAGRjRWNoZWFwQSAAY0FCQSYAY0FCQSAAY0Vyb29tc0AAg/RhSWo99gAEY2NFcm9v
  bXNBIABjQnRvQSAAY0NsZXRAAAI=
  """
