// Names for the stations. A chart has no more stations than there are names.
const all_names = """
  Aldby Amrock Arvik Askel Balmor Belna Birka Bodrin Brae Calvo Carnet Corvik Dalby Denholm Dorra
  Dunmar Eide Elvik Eskin Falkor Fenby Fyrna Galt Garvo Grisby Halden Harra Holt Ilma Inver Isby
  Jarlo Jessel Kaldo Kelby Kirna Korsk Lanark Lervo Lund Malby Merrow Morva Narby Nessa Norla Oban
  Orsa Osby Pell Porvik Quarn Ranna Rask Roven Salka Selby Skarn Solva Tarn Tolva Torsk Ulva Unst
  Valdo Varn Vesby Wick Wyre Yarrow Ystra Zell
  """

pub fn station_names() -> List<Text> { all_names.words().list().map(name => "{name}") }

expect Set.of(station_names()).size == station_names().size
