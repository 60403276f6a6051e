# files: src/lowering
