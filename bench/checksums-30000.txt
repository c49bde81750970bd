scattered side_of_line ec2fa7df
scattered in_circle b9a4beef
scattered side_of_plane 779903c0
scattered in_sphere 52a426a0
whole_grid side_of_line 761dc552
whole_grid in_circle ab30c3c7
whole_grid side_of_plane ec1cb2bd
whole_grid in_sphere b7fceaf9
decimal_grid side_of_line 33c39064
decimal_grid in_circle 2c8bec05
decimal_grid side_of_plane b94e8ae4
decimal_grid in_sphere ba032a31
whole_survey_grid side_of_line 761dc552
whole_survey_grid in_circle ab30c3c7
whole_survey_grid side_of_plane ec1cb2bd
whole_survey_grid in_sphere b7fceaf9
decimal_survey_grid side_of_line ed298da5
decimal_survey_grid in_circle cf6d6319
decimal_survey_grid side_of_plane 8433b482
decimal_survey_grid in_sphere e6aca2ee
sphere side_of_line 3a268757
sphere in_circle bcf5f73a
sphere side_of_plane 38de25b3
sphere in_sphere c5138aea
slope side_of_line f5099b91
slope in_circle 741f7a06
slope side_of_plane 5009e3d2
slope in_sphere 8c0913ef
exact_slope side_of_line 1792b320
exact_slope in_circle 64144388
exact_slope side_of_plane 88bb498e
exact_slope in_sphere 46942457
atoms side_of_line 75e1ece5
atoms in_circle 309eb993
atoms side_of_plane 573d86c8
atoms in_sphere e5b00d39
atoms nearer_in_plane da84c792
atoms nearer_in_space 1374880c
atoms in_circle_with_radii 309eb993
atoms in_sphere_with_radii e5b00d39
atoms nearer_in_plane_with_radii da84c792
atoms nearer_in_space_with_radii 1374880c
crystal side_of_line fb0268e0
crystal in_circle 82c7782d
crystal side_of_plane 8967f7cb
crystal in_sphere b2c5614c
crystal nearer_in_plane 1cf5eecf
crystal nearer_in_space df87cbb6
crystal in_circle_with_radii 82c7782d
crystal in_sphere_with_radii b2c5614c
crystal nearer_in_plane_with_radii 1cf5eecf
crystal nearer_in_space_with_radii df87cbb6
