scattered side_of_line f1dfcb6f
scattered in_circle d000fe7c
scattered side_of_plane 3f93f897
scattered in_sphere 8e9ddeb5
whole_grid side_of_line 2e445914
whole_grid in_circle 7f5c2307
whole_grid side_of_plane 9404b959
whole_grid in_sphere 886ab574
decimal_grid side_of_line 8615a896
decimal_grid in_circle 793a2e17
decimal_grid side_of_plane 7df6cde8
decimal_grid in_sphere b1055583
whole_survey_grid side_of_line 2e445914
whole_survey_grid in_circle 7f5c2307
whole_survey_grid side_of_plane 9404b959
whole_survey_grid in_sphere 886ab574
decimal_survey_grid side_of_line 060ed937
decimal_survey_grid in_circle dc833d11
decimal_survey_grid side_of_plane afa59975
decimal_survey_grid in_sphere eaae1713
sphere side_of_line 831e69e6
sphere in_circle 4c743507
sphere side_of_plane b0ba4580
sphere in_sphere ec91ad82
slope side_of_line c954e40e
slope in_circle e524a2d0
slope side_of_plane 797d79fe
slope in_sphere 19e7c673
exact_slope side_of_line a95034ed
exact_slope in_circle ba461d48
exact_slope side_of_plane a424f819
exact_slope in_sphere 70f9d7ee
atoms side_of_line b55db5d1
atoms in_circle 486755e6
atoms side_of_plane 79eb25a6
atoms in_sphere e9faff2a
atoms nearer_in_plane 3bc31a19
atoms nearer_in_space d8c8b5ee
atoms in_circle_with_radii 486755e6
atoms in_sphere_with_radii e9faff2a
atoms nearer_in_plane_with_radii 3bc31a19
atoms nearer_in_space_with_radii d8c8b5ee
crystal side_of_line e9691b28
crystal in_circle 456d4fdc
crystal side_of_plane 4c1cc967
crystal in_sphere fdbea24f
crystal nearer_in_plane facfcd22
crystal nearer_in_space d698e958
crystal in_circle_with_radii 456d4fdc
crystal in_sphere_with_radii fdbea24f
crystal nearer_in_plane_with_radii facfcd22
crystal nearer_in_space_with_radii d698e958
