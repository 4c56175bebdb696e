{
  "modules": [
    {"name": "engine", "start": "0x10000", "size": "0x1000", "functions": [
      {"name": "main", "start": "0x000", "size": "0x100"},
      {"name": "Reflow", "start": "0x100", "size": "0x100", "inlined": [
        {"name": "MeasureText", "start": "0x140", "size": "0x20"}
      ]},
      {"name": "Paint", "start": "0x200", "size": "0x100"},
      {"name": "LoadImage", "start": "0x300", "size": "0x100"},
      {"name": "RunTask", "start": "0x400", "size": "0x100"},
      {"name": "DecodePng", "start": "0x500", "size": "0x100"},
      {"name": "Rasterize", "start": "0x600", "size": "0x100"},
      {"name": "Alloc", "start": "0x700", "size": "0x100"},
      {"name": "Collect", "start": "0x800", "size": "0x100"},
      {"name": "Log", "start": "0x900", "size": "0x100"},
      {"name": "Flush", "start": "0xa00", "size": "0x100"}
    ]},
    {"name": "libGL", "start": "0x20000", "size": "0x1000"}
  ],
  "tasks": [
    {"id": 1, "stack": ["0x10310", "0x10010"]},
    {"id": 2, "stack": ["0x10210", "0x10020"]}
  ],
  "samples": [
    {"stack": ["0x10148", "0x10110", "0x10110", "0x10030"], "count": 2400},
    {"stack": ["0x10120", "0x10110", "0x10030"], "count": 1100},
    {"stack": ["0x10510", "0x10410"], "task": 1, "count": 3000},
    {"stack": ["0x10610", "0x10410"], "task": 2, "count": 1500},
    {"stack": ["0x20a40", "0x10620", "0x10410"], "task": 2, "count": 495},
    {"stack": ["0x10710", "0x10130", "0x10030"], "count": 900},
    {"stack": ["0x10810", "0x10720", "0x10130", "0x10030"], "count": 100},
    {"stack": ["0x10710", "0x10230", "0x10020"], "count": 420},
    {"stack": ["0x10810", "0x10720", "0x10230", "0x10020"], "count": 80},
    {"stack": ["0x10a10", "0x10910", "0x10040"], "count": 5}
  ]
}
