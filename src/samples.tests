// Screens that several modules' tests share.
import ./lines { Line }

pub const offers = """
  DAILY OFFERS 2027-01-08                 Page 1 of 3
  LOT     SUPPLIER       GRADE     WEIGHT    PRICE
  ------  -------------  -----  ---------  -------
  L-1001  Bahía Azul     21/25   1,250.00     4.25
  L-1002  Gulf Pride     26/30     800.50     3.80
  L-1003  Santa Rosa Co  U15    12,000.00    11.10
  L-1004  Delta          21/25     750.00     4.45
  TOTAL                         14,800.50
  """

pub fn screen_of(text: Str) -> List<Line> { text.lines().map(line => Line(line, 80)) }
