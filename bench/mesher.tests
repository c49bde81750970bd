import ./clouds { Cloud }

fn check_mesh<d>(cloud: Cloud) {
  points = clouds.draw<d>(cloud, 27)
  var mesh = Mesh<d>.new(points, clouds.weigh(cloud, points))
  for point in d + 1..mesh.points.size { mesh.insert(u32(point)) }
  cells = mesh.inner_cells()
  expect mesh.open_faces.is_empty()
  for point in 0..u32(mesh.points.size) {
    expect cloud == :atoms or cells.any(cell => cell.has(point))
    for cell in cells { expect cell.has(point) or not mesh.is_inside(cell, point) }
  }

  for cell in cells { expect ask(mesh.points, cell).sign == 1 }
}

test "each cloud's mesh uses every point but hidden atoms, and its circles or spheres are empty" {
  cloud = each(Cloud.all)
  check_mesh<2>(cloud)
  check_mesh<3>(cloud)
}
