import system { FakeLog, FakeStdout }

test "German moves the breakpoints, and a sparing table keeps the English menu longer" {
  var stdout = FakeStdout.new()
  code = with Console = edit stdout, Log = FakeLog.new() { main() }
  expect code == 0
  expect stdout.out.utf8_lossy() == """
    English, ordinary
    Widths      Shows                                            Set by
    624 and up  menu=links search=field product=beside buy=long  logo, Home, Offers, Help, search field, Search
    507 to 623  menu=links search=icon product=beside buy=long   photo, price, Add to basket
    260 to 506  menu=icon search=icon product=above buy=long     logo, menu icon, search icon
    240 to 259  menu=icon search=hidden product=above buy=short  photo
    0 to 239    overflows                                        photo

    English, sparing
    Widths      Shows                                            Set by
    624 and up  menu=links search=field product=beside buy=long  logo, Home, Offers, Help, search field, Search
    507 to 623  menu=links search=icon product=beside buy=long   photo, price, Add to basket
    430 to 506  menu=links search=icon product=above buy=long    logo, Home, Offers, Help, search icon
    260 to 429  menu=icon search=icon product=above buy=long     logo, menu icon, search icon
    243 to 259  menu=icon search=hidden product=above buy=long   price, Add to basket
    240 to 242  menu=icon search=hidden product=above buy=short  photo
    0 to 239    overflows                                        photo

    German, ordinary
    Widths      Shows                                            Set by
    759 and up  menu=links search=field product=beside buy=long  logo, Startseite, Sonderangebote, Hilfe, search field, Suchen
    565 to 758  menu=links search=icon product=beside buy=long   logo, Startseite, Sonderangebote, Hilfe, search icon
    534 to 564  menu=icon search=icon product=beside buy=long    photo, price, In den Warenkorb
    270 to 533  menu=icon search=icon product=above buy=long     price, In den Warenkorb
    0 to 269    overflows                                        price, In den Warenkorb
    Never shown: search=hidden
    Never shown: buy=short

    German, sparing
    Widths      Shows                                            Set by
    759 and up  menu=links search=field product=beside buy=long  logo, Startseite, Sonderangebote, Hilfe, search field, Suchen
    565 to 758  menu=links search=icon product=beside buy=long   logo, Startseite, Sonderangebote, Hilfe, search icon
    534 to 564  menu=icon search=icon product=beside buy=long    photo, price, In den Warenkorb
    270 to 533  menu=icon search=icon product=above buy=long     price, In den Warenkorb
    0 to 269    overflows                                        price, In den Warenkorb
    Never shown: search=hidden
    Never shown: buy=short

    """
}
