customer,time,channel,campaign,order,value,note
ann,2026-03-01T09:00:00Z,search,shoes,,,
ann,2026-03-03T18:00:00Z,email,newsletter,,,
ann,2026-03-03T18:20:00Z,,,A1,100.00,only two visits
bob,2026-03-02T08:00:00Z,social,spring,,,
bob,2026-03-03T08:00:00Z,search,shoes,,,
bob,2026-03-04T08:00:00Z,email,newsletter,,,
bob,2026-03-04T08:30:00Z,,,B1,49.99,the old shares round up to 50.00
cho,2026-03-05T12:00:00Z,affiliate,coupons,,,
cho,2026-03-05T12:00:00Z,affiliate,coupons,,,logged twice
cho,2026-03-06T12:00:00Z,search,shoes,,,
cho,2026-03-06T12:10:00Z,,,C1,80.00,
dev,2026-03-07T10:00:00Z,social,spring,,,
dev,2026-03-08T20:00:00Z,display,banners,,,
dev,2026-03-08T20:01:00Z,display,banners,,,a reload
dev,2026-03-08T20:04:00Z,display,banners,,,another
dev,2026-03-08T20:15:00Z,,,D1,120.00,
eve,2026-03-01T07:00:00Z,display,banners,,,nine days before the order
eve,2026-03-08T07:00:00Z,email,newsletter,,,
eve,2026-03-10T07:00:00Z,search,shoes,,,
eve,2026-03-10T07:05:00Z,,,E1,200.00,
fay,2026-03-11T15:00:00Z,social,spring,,,
fay,2026-03-11T15:30:00Z,,,F1,60.00,
fay,2026-03-14T15:30:00Z,,,F2,25.00,no visit since F1
gus,2026-03-12T11:00:00Z,email,newsletter,,,
gus,2026-03-13T11:00:00Z,search,shoes,,,
gus,2026-03-14T11:00:00Z,direct,,,,typed the address
gus,2026-03-14T11:10:00Z,,,G1,150.00,
hal,2026-03-15T16:00:00Z,direct,,,,
hal,2026-03-15T16:10:00Z,,,H1,30.00,
hal,2026-03-15T17:00:00Z,email,newsletter,,,after the order
