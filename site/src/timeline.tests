import ../../share/months { years }

expect scale_for(Span { first: month(2002, 4), last: month(2011, 2) }) == years(2002, 2011)

expect labeled_years(years(2010, 2010)) == [2010]
expect labeled_years(years(2005, 2014)) == [2006, 2008, 2010, 2012]
expect labeled_years(years(2002, 2026)) == [2005, 2010, 2015, 2020]
