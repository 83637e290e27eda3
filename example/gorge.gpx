<?xml version="1.0" encoding="UTF-8"?>
<gpx version="1.1" creator="made up" xmlns="http://www.topografix.com/GPX/1/1">
  <wpt lat="46.5" lon="8.0"><name>Car park</name></wpt>
  <trk>
    <name>Down into the gorge</name>
    <trkseg>
      <trkpt lat="46.50000" lon="8.00000"><ele>1478.4</ele></trkpt>
      <trkpt lat="46.50200" lon="8.00196"><ele>1488.6</ele></trkpt>
      <trkpt lat="46.50400" lon="8.00371"><ele>1495.9</ele></trkpt>
      <trkpt lat="46.50600" lon="8.00505"><ele>1505.6</ele></trkpt>
      <trkpt lat="46.50800" lon="8.00583"><ele>1514.1</ele></trkpt>
      <trkpt lat="46.51000" lon="8.00597"><ele>1519.1</ele></trkpt>
      <trkpt lat="46.51200" lon="8.00546"><ele>1527.1</ele></trkpt>
      <trkpt lat="46.51400" lon="8.00434"><ele>1492.0</ele></trkpt>
      <trkpt lat="46.51600" lon="8.00274"><ele>1448.6</ele></trkpt>
      <trkpt lat="46.51800" lon="8.00085"><ele>1408.4</ele></trkpt>
      <trkpt lat="46.52000" lon="7.99886"><ele>1373.0</ele></trkpt>
      <trkpt lat="46.52200" lon="7.99699"><ele>1329.8</ele></trkpt>
      <trkpt lat="46.52400" lon="7.99546"><ele>1292.0</ele></trkpt>
      <trkpt lat="46.52600" lon="7.99443"><ele>1249.9</ele></trkpt>
      <trkpt lat="46.52800" lon="7.99401"><ele>1210.8</ele></trkpt>
      <trkpt lat="46.53000" lon="7.99425"><ele>1217.9</ele></trkpt>
      <trkpt lat="46.53200" lon="7.99512"><ele>1230.8</ele></trkpt>
      <trkpt lat="46.53400" lon="7.99653"><ele>1242.2</ele></trkpt>
      <trkpt lat="46.53600" lon="7.99832"><ele>1250.1</ele></trkpt>
      <trkpt lat="46.53800" lon="8.00030"><ele>1261.4</ele></trkpt>
      <trkpt lat="46.54000" lon="8.00224"><ele>1221.0</ele></trkpt>
      <trkpt lat="46.54200" lon="8.00394"><ele>1177.4</ele></trkpt>
      <trkpt lat="46.54400" lon="8.00520"><ele>1141.5</ele></trkpt>
      <trkpt lat="46.54600" lon="8.00590"><ele>1100.5</ele></trkpt>
      <trkpt lat="46.54800" lon="8.00594"><ele>1058.8</ele></trkpt>
      <trkpt lat="46.55000" lon="8.00532"><ele>1017.2</ele></trkpt>
      <trkpt lat="46.55200" lon="8.00413"><ele>982.2</ele></trkpt>
      <trkpt lat="46.55400" lon="8.00247"><ele>939.8</ele></trkpt>
      <trkpt lat="46.55600" lon="8.00055"><ele>901.3</ele></trkpt>
      <trkpt lat="46.55800" lon="7.99856"><ele>862.3</ele></trkpt>
      <trkpt lat="46.56000" lon="7.99674"><ele>821.3</ele></trkpt>
    </trkseg>
  </trk>
</gpx>
