{
  "type": "FeatureCollection",
  "features": [
    {
      "type": "Feature",
      "id": "way/1",
      "properties": {"building": "house", "residents": "5"},
      "geometry": {"type": "Polygon", "coordinates": [
        [[36.789, -1.313], [36.78904, -1.313], [36.78904, -1.31296], [36.789, -1.31296], [36.789, -1.313]]
      ]}
    },
    {
      "type": "Feature",
      "id": "relation/2",
      "properties": {"building": "residential"},
      "geometry": {"type": "Polygon", "coordinates": [
        [[36.7892, -1.313], [36.7893, -1.313], [36.7893, -1.3129], [36.7892, -1.3129], [36.7892, -1.313]],
        [[36.78923, -1.31297], [36.78923, -1.31293], [36.78927, -1.31293], [36.78927, -1.31297], [36.78923, -1.31297]]
      ]}
    }
  ]
}
