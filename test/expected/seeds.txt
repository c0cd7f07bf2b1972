3 rooms, 2 pictures: c82170863cb77a2d
4 rooms, 2 pictures: 7528b8518e372b38
4 rooms, 3 pictures: 03543e16b0b6f0ba
5 rooms, 2 pictures: cbcb927bbd75c7d5
5 rooms, 3 pictures: 522032517bfdc367
5 rooms, 4 pictures: 6b03053b28b8faa4
6 rooms, 2 pictures: e6599e472ce0561e
6 rooms, 3 pictures: e744b92647576206
6 rooms, 4 pictures: 022103a54551465e
6 rooms, 5 pictures: 76d863ff58a7ff54
7 rooms, 2 pictures: 07a89919575c40b9
7 rooms, 3 pictures: 2072835c9f2af261
7 rooms, 4 pictures: 54f40ef2c6286c08
7 rooms, 5 pictures: aca451d60c28894b
7 rooms, 6 pictures: 6ea6e8d9e5d949fe
8 rooms, 2 pictures: cd928fe6de32d92e
8 rooms, 3 pictures: 0ec20b10c82e88fd
8 rooms, 4 pictures: 14728912e89a7a4e
8 rooms, 5 pictures: c0caf333a5489d31
8 rooms, 6 pictures: 315ad26b541ee16f
9 rooms, 2 pictures: 8e19eb433bb0bdaa
9 rooms, 3 pictures: 790b9b0e61a630f0
9 rooms, 4 pictures: 1cdd4f063a0bf247
9 rooms, 5 pictures: b78897dbca57b1ef
9 rooms, 6 pictures: 44381ded3f994ef2
10 rooms, 2 pictures: 680987fdce185ea8
10 rooms, 3 pictures: 0d8bf460e06d2aed
10 rooms, 4 pictures: 6a488ddce2ec5da8
10 rooms, 5 pictures: eeb8e0372f94b56b
10 rooms, 6 pictures: dba31e65f4c67179
