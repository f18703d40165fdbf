glyph,width,outline
Regular/space,250,blank
Regular/A,640,bad0bad
Regular/g,530,77b0de
Regular/ampersand,710,c01a55
Bold/space,260,blank
Bold/A,690,4e81f3
Bold/g,575,d93a07
Bold/ampersand,765,2b6c9e
