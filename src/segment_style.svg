<style>
  .segment1 { color: #0072b2 }
  .segment2 { color: #d55e00 }
  .segment3 { color: #009e73 }
  .segment4 { color: #cc79a7 }
  .segment5 { color: #e69f00 }
  .segment6 { color: #56b4e9 }
  .segment7 { color: #5f3dc4 }
  .segment8 { color: #3b3325 }
  .segment9 { color: #a3adb8 }
</style>
